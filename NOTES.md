# Notes

## Open questions about the spec
None.

## Rules that must always hold
These are in the breeder's words. README.md says how each is checked, under the same number.

1. I see no variety name and no earlier score until I finish, though I may learn that a score is
   missing. The names are shown only once the finish is saved, and then nothing can be flagged or
   changed. The one exception is a record that can't be saved, which is printed with its scores when
   I quit.
2. After a wrong stake, no score since the last matching stake counts until it's confirmed or redone.
3. A repair never gives one plot's scores to another. **This holds only if I skipped or repeated just
   one plot, and in the recheck I repeat each score to within a point.** README.md says what
   can happen otherwise.
4. A plot has at most one score for each trait, and a score that a stake has vouched for stays as it is.
   The one exception is a second look at a flagged plot (rule 10).
5. A missing score is never counted as zero, or as anything else.
6. The form takes me to every planted plot once, back and forth, and never to an empty one.
7. If the program stops, I lose no plot that I had entered.
8. My scores never appear under other varieties than their record's, unless I ask for that, and then
   only once the record has saved the new ones. I can't read a variety in record.json, or see there
   which plots share one.
9. Once I choose to redo all, no score that the wrong stake put in doubt ever counts.
10. A second look changes only the plot whose stake I've just typed, and replaces a score only if that
    plot is flagged. A replaced score never counts.
11. A flag never ends up on other scores than those that I flagged.
12. A note is shown only with the plot whose line it's on.
13. A note changes no score, status or flag, and neither the route nor when a stake is asked for.
14. I may retype a wrong stake once, before the form says where I should be. If it then matches, my
    scores count again. If it doesn't, the recheck goes by the second stake, but no score in doubt
    ever counts if either was from another row, even an empty plot's. The one exception is a short
    recheck that an earlier version saved, which carries on.
15. A plot is saved only when I've typed exactly as many scores as it asks for.
16. No form ever overwrites another walk.

## Other rules
### The field file
- Stakes are compared as numbers, so 007 is 7.
- Names that differ only in capitals, or in spaces around them, are one variety.

### Entering scores
- A 0 is refused with a warning, and doesn't count toward too many scores.
- Once Enter has emptied a plot's boxes, "Score this plot again" takes the place of the directions to it.
- Scores and a flag that were typed without Enter are dropped when the form asks for something else.
- Backspace leaves a flag on. Setting one counts as having begun the plot.
- Stepping back stops at the last matching stake, and isn't possible in a recheck.

### Stake checks
- Every row's first and last plots are checked, so a field that's one column wide asks for each stake.
- Only a check that follows a plot's Enter tells her to stay. The one after `n` on "Finish?" is like
  one that she begins with `s`.
- An empty plot's stake, or one that isn't in the field, is a wrong stake.
- A wrong stake while she's looking for a plot excludes nothing, since no unchecked scores are behind her.
- A check that she skips with Esc is asked for again after the next plot, if it was due.
- If she skips the check before a turn, she has to say that she's at the row's end, or redo the scores.
- If she stopped with unchecked scores, she has to give their last stake or redo them. Esc can't skip that.
- Scores with no stake after them count at the finish, and are listed as `unchecked`.

### Rechecks
- A recheck shows no earlier score. But where it sends her, the marks on its map and whether it lists
  `r` depend on which scores are missing, the same, or within a point of each other.
- `r` works only while it's listed. That's whenever an old score could still be kept, and in rare
  cases when none could.
- A redone plot takes all three of its new scores, even one that's missing.
- If she finishes during a recheck, only the plots that she has redone count.

### Second looks
- A stake that can't be flagged is refused with the reason, and the form asks for another.
- Which plots are due is worked out afresh after each plot, since a flagged plot's new scores can
  open or close gaps elsewhere. A second look only goes forward, so a plot behind her that becomes due
  waits for the next `g`.
- Esc and `f` work both before and after a plot's stake.
- A record that was finished before there were second looks has `due` for each plot with a gap.

### Plots' notes
- Any kind of space counts as one, even a no-break space. A control character shows as `?`.
- The marks around a name are hidden with it only where a note has the whole name as it's written.
- In a script with no capitals, each letter is a run, so a name is hidden even inside a longer word.

### The folder
- One form at a time may use a folder, even if it's renamed.
- A walk begins when its record is first saved. Until then, any field may use the folder.
- A record from before records kept their varieties saves those of the first file that opens it,
  before any key is pressed.
- If a save fails, the form says so at the top of the screen and keeps trying.
- A record.json that's changed while its form is open counts as another walk's. The form saves again
  once it's put back or moved away.
- record.json may be a link to a file that's already in the same folder. A link to a missing file, or
  to one elsewhere, is refused.

### Results
- The results screen lists a variety's first six plots, and plot-scores.csv has them all.
- The two CSV files are written afresh whenever a finished record is opened and closed.
- In the CSV files, a name that could run as a formula, such as =A1, gets a ' in front.
