# Notes

## Open questions about the spec
None.

## Rules that must always hold
These are in the breeder's words. README.md says how each is checked, under the same number.

1. I see no variety name and no earlier score until I finish, though I may learn that a score is
   missing. The names are shown only once the finish is saved, and then nothing can be flagged or
   changed. The one exception is a record that can't be saved, which is printed with its scores when
   I quit.
2. After a wrong stake, no score since the last matching stake counts until it's confirmed or redone.
3. A repair never gives one plot's scores to another. **This holds only if I skipped or repeated just
   one plot, and in the recheck I repeat each score to within a point.** README.md's limits say what
   can happen otherwise.
4. A plot has at most one score for each trait, and a score that a stake has vouched for stays as it is.
   The one exception is a second look at a flagged plot (rule 10).
5. A missing score is never counted as zero, or as anything else.
6. The form takes me to every planted plot once, back and forth, and never to an empty one.
7. If the program stops, I lose no plot that I had entered.
8. My scores never appear under other varieties than their record's, unless I ask for that, and then
   only once the record has saved the new ones. I can't read a variety in record.json, or see there
   which plots share one.
9. Once I choose to redo all, no score that the wrong stake put in doubt ever counts.
10. A second look changes only the plot whose stake I've just typed, and replaces a score only if that
    plot is flagged. A replaced score never counts.
11. A flag never ends up on other scores than those that I flagged.
12. A note is shown only with the plot whose line it's on.
13. A note changes no score, status or flag, and neither the route nor when a stake is asked for.
14. I may retype a wrong stake once, before the form says where I should be. If it then matches, my
    scores count again. If it doesn't, the recheck goes by the second stake, but no score in doubt
    ever counts if either was from another row, even an empty plot's. The one exception is a short
    recheck that an earlier version saved, which carries on.
15. A plot is saved only when I've typed exactly as many scores as it asks for.
16. No form ever overwrites another walk.

## Other rules
### The field file
- A heading's capitals or surrounding spaces make no difference. Other columns are ignored, but no two
  may have the same heading, and each line needs a cell for every column.
- Stakes are compared as numbers, so 007 is 7.
- Names that differ only in capitals, or in spaces around them, are one variety.
- The route starts at the lowest planted row and column. A row with nothing planted doesn't turn her around.

### Entering scores
- A 0 is refused with a warning, and doesn't count toward too many scores.
- If she types more scores than there are boxes, the form says "Too many scores", and Backspace takes
  back the extra ones first. While any remains, Enter empties the boxes and keeps the flag, and "Score
  this plot again" takes the place of the directions to that plot.
- Scores and a flag that were typed without Enter are dropped when the form asks for something else.
- Backspace leaves a flag on. Setting one counts as having begun the plot.
- Stepping back stops at the last matching stake, and isn't possible in a recheck.

### Stake checks
- A field that's one column wide asks for each stake, since each plot is beside a turn.
- A plot that she erased, or left without Enter, isn't the one that she scored last.
- Only a check that follows a plot's Enter tells her to stay. Any other sends her back to the plot that
  she scored last, and the next directions start from there, even if she presses Esc.
- An empty plot's stake, or one that isn't in the field, is a wrong stake.
- A wrong stake while she's looking for a plot excludes nothing, since no unchecked scores are behind her.
- A check that she skips with Esc is asked for again after the next plot, if it was due.
- If she skips the check before a turn, she has to press `t` to say that she's at the row's end, or
  redo the scores.
- If she stopped with unchecked scores, she has to give their last stake or redo them. Esc can't skip that.
- Scores with no stake after them count at the finish, and are listed as `unchecked`.

### Rechecks
- The map marks the plots in doubt with `?`. If her new scores fit no single slip, all are redone.
- A recheck shows no earlier score. But where it sends her, the marks on its map and whether it lists
  `r` depend on which scores are missing, the same, or within a point of each other.
- `r` works only while it's listed. That's whenever an old score could still be kept, and in rare
  cases when none could. The choice is saved at once, and can't be taken back.
- A redone plot takes all three of its new scores, even one that's missing.
- If she finishes during a recheck, only the plots that she has redone count.

### Second looks
- `x` and `g` work on "Finish?" even partway through the field, but only once no score is unchecked or
  excluded.
- A stake that can't be flagged is refused with the reason, and the form asks for another. Esc cancels.
- The map marks the due plots with `x`. She's sent to them in walking order, and types each one's stake.
- Esc passes over a plot, and `f` goes back to "Finish?". Both work before and after its stake.
- Which plots are due is worked out afresh after each plot, since a flagged plot's new scores can
  open or close gaps elsewhere. A plot behind her that becomes due waits for the next `g`.

### Plots' notes
- A note is shown just above a plot's boxes, on the route, in a recheck or in a second look. A blank
  note isn't shown, nor is an empty plot's.
- Each run of spaces of any kind, tabs and line breaks shows as one space. A control character shows as
  `?`, and a note that's too long for its line ends in `…`.
- Notes aren't kept in the record, so she may change them partway through a walk, without `--new-names`.
- A name is taken as its runs of letters and its runs of digits. It's hidden wherever a note has those
  whole runs one after another, in any capitals, whatever spaces or marks are between or around them.
  So "TX 4417" and "tx4417" are hidden for TX-4417, and "Award" for 'Award'.
- The marks around a name are hidden with it only where a note has the whole name as it's written.
- In a script with no capitals, each letter is a run, so a name is hidden even inside a longer word.

### The folder
- One form at a time may use a folder. If it's renamed, the form goes on saving there.
- A walk begins when its record is first saved. Until then, any field may use the folder, unless it has
  results but no record. That folder is refused.
- A field with other planted plots, stakes or varieties than the record's is refused, and the folder is
  left as it is. The file's name, the order of its lines and its other columns make no difference.
- `--new-names` works on a finished record too. New varieties are saved before any key is pressed, as
  are those of a record that had none.
- If a save fails, the form says NOT SAVED at the top of the screen, and keeps trying. That includes a
  folder that has been removed.
- A record.json that's changed while its form is open counts as another walk's, so saves fail until
  it's put back or moved away.
- record.json may be a link to a file that's already in the same folder. A link to a missing file, or
  to one elsewhere, is refused.

### Results
- The results screen lists a variety's first six plots, and plot-scores.csv has them all.
- In both lists, a plot's second look is `due` if it was due at the finish, and `done` for any other
  that had one. A record that was finished before there were second looks has `due` for each gap's plot.
- The two CSV files are written afresh whenever a finished record is opened and closed, but never over
  the field file.
- They begin with a byte-order mark. A name that could run as a formula, such as =A1, gets a ' in front.
