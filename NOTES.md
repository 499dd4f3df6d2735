# Notes

## Open questions about the spec
None.

The owner has settled these:
- The scale of 1 to 9, with 9 the best, is right.
- The short recheck is the usual way, despite its limit (rule 3), and she may choose to redo all.
- Scores with no stake after them count. Their mark in the list of plots is enough.
- A record that can't be saved is still printed when she quits (rule 1).
- The CSV files are for a statistics program, so 007 and 4-17 are written as they are.
- A note shows a name as `[variety]`, even if it's an ordinary word or number.

## Rules that must always hold
1. I see no variety name and no earlier score until I finish, though I may learn that a score is
   missing. After that, nothing can be flagged or changed.
   The one exception is a record that can't be saved, which is printed with its scores when I quit.
2. After a wrong stake, no score since the last matching stake counts until it's confirmed or redone.
3. A repair never gives one plot's scores to another. **This holds only if I skipped or repeated just
   one plot, and in the recheck I repeat each score to within a point.** If I'm two or more points off,
   the form can put the slip in the wrong place, and call a plot "confirmed" or "moved" with its
   neighbor's scores, even a plot that I never scored. It can't tell, since the same keys fit a steady
   rater who slipped somewhere else.
4. A plot has at most one score for each trait, and a score that a stake has vouched for stays as it is.
   The one exception is a second look at a flagged plot (rule 10).
5. A missing score is never counted as zero, or as anything else.
6. The form takes me to every planted plot once, back and forth, and never to an empty one.
7. If the program stops, I lose no plot that I had entered.
8. My scores never appear under other varieties than their record's, unless I ask for that. I can't
   read a variety in record.json, or see there which plots share one.
9. Once I choose to redo all, no score that the wrong stake put in doubt ever counts.
10. A second look changes only the plot whose stake I've just typed, and replaces a score only if that
    plot is flagged. A replaced score never counts.
11. A flag never ends up on other scores than those that I flagged.
12. A note is shown only with the plot whose line it's on.
13. A note changes no score, status or flag, and neither the route nor when a stake is asked for.
14. A wrong stake from another row never lets a score in doubt count, unless I retype it and it matches.
    The one exception is a short recheck that an earlier version saved, which carries on.
15. A plot is saved only when I've typed exactly as many scores as it asks for.
16. No form ever overwrites another walk.

## Other rules
- After a wrong stake she may retype it once, before the form says where she should be. If it then
  matches, the scores count again. If not, the recheck goes by the second stake, unless the first was
  from another row, even an empty plot's (rule 14).
- An empty plot's stake, or one that isn't in the field, is a wrong stake.
- Every row's first and last plots are checked, so a field that's one column wide asks for each stake.
- Stakes are compared as numbers, so 007 is 7.
- A wrong stake while she's looking for a plot excludes nothing, since no unchecked scores are behind her.
- If she stopped with unchecked scores, she has to give their last stake or redo them. Esc can't skip that.
- If she skips the check before a turn, she has to say that she's at the row's end, or redo the scores.
- Only a check that follows a plot's Enter tells her to stay. The one after `n` on "Finish?" is like
  one that she begins with `s`.
- A check that she skips with Esc is asked for again after the next plot, if it was due.
- Stepping back stops at the last matching stake, and isn't possible in a recheck.
- Scores that were typed without Enter are dropped when the form asks for something else.
- A 0 is refused with a warning, and doesn't count toward too many scores.
- Once Enter has emptied a plot's boxes, "Score this plot again" takes the place of the directions to it.
- A recheck shows no earlier score, but where it sends her, and the marks on its map, depend on which
  scores are missing or within a point of each other.
- `r` works only while it's listed, which also depends on which earlier scores are the same. It's
  listed whenever an old score could still be kept, and in rare cases when none could.
- A redone plot takes all three of its new scores, even one that's missing.
- If she finishes during a recheck, only the plots that she has redone count.
- A flag that's set without Enter is dropped with its scores, but Backspace leaves it on. Setting one
  counts as having begun the plot.
- Flags make no difference to where a recheck sends her, or to whether `r` is listed.
- A stake that can't be flagged is refused with the reason, and the form asks for another.
- Which plots are due is worked out afresh after each plot, since a flagged plot's new scores can
  open or close gaps elsewhere. A second look only goes forward, so a plot behind her that becomes due
  waits for the next `g`.
- In a second look, Esc and `f` work both before and after the stake, and drop what she has typed.
- A record that was finished before there were second looks has `due` for each plot with a gap.
- The varieties are shown only once the finish is saved.
- If a save fails, the form says so at the top of the screen and keeps trying. If it still fails when
  she quits, the record is printed, scores and all, so that it isn't lost.
- One form at a time may use a folder, even if it's renamed.
- A record.json that's changed while its form is open counts as another walk's. The form saves again
  once it's put back or moved away.
- record.json may be a link to a file that's already in the same folder, but to no other.
- A record is refused if the field's planted plots or their stakes have changed.
- A record is refused if the field gives any plot another variety. One from before records kept their
  varieties takes those of the first file that opens it, and that's saved before any key is pressed.
- With `--new-names`, the results are shown only once the record has saved those varieties.
- A walk begins when its record is first saved. Until then, any field may use the folder, unless it
  has another walk's CSV files.
- Names that differ only in capitals, or in spaces around them, are one variety.
- In a note, any kind of space counts as one, even a no-break space. A control character shows as `?`.
- The marks around a name are hidden with it only where a note has the whole name as it's written.
- In a script with no capitals, each letter is a run, so a name is hidden even inside a longer word.
- In the CSV files, a name that could run as a formula, such as =A1, gets a ' in front.
- The results screen lists a variety's first six plots, and plot-scores.csv has them all.
- The two CSV files are written afresh whenever a finished record is opened and closed.
