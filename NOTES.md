# Notes

## Open questions about the spec
- **What is the scale?** The spec gives none. Every trait is scored from 1 to 9 with 9 the best, as
  is usual in turf trials, so a disease score of 9 means no disease.
- **What confirms a score that she may not see?** She scores a few of the plots again, blind, and
  the form compares. This assumes that there was one slip, and that she repeats a score to within
  one point. In a simulation where one second look in twenty was two points off, about one repair of
  a skip in a hundred went wrong unnoticed (rule 3). Would the owner rather have every plot redone?
- **Do scores count if no stake was read after them?** They do, since the spec excludes scores only
  after a mismatch. The list of plots marks them as unchecked, but the means don't.
- **May a record that can't be saved be shown?** It's printed when she quits, so she sees her scores,
  though no variety. That's an exception to rule 1. The alternative is to lose the unsaved plots.
- **Are the CSV files for a spreadsheet, or for a statistics program?** A name such as 007 or 4-17 is
  written as it is, and a spreadsheet may turn it into a number or a date. A ' in front would stop
  that, but other programs would read it as part of the name. Only a name that could run as a
  formula, such as =A1, gets one.

## Rules that must always hold
1. I see no variety name and no earlier score until I finish, and after that I can't change a score.
2. After a wrong stake, no score since the last matching stake counts until it's confirmed or redone.
3. A repair never gives one plot's scores to another. **This holds only if I slipped once, and in the
   recheck I repeat each score to within a point.** If I'm two or more points off, the form can put
   the slip in the wrong place, and call a plot "confirmed" or "moved" with its neighbor's scores,
   even a plot that I never scored. It can't tell, since the same keys fit a steady rater who slipped
   somewhere else.
4. A plot has at most one score for each trait, and a score that a stake has vouched for stays as it is.
5. A missing score is never counted as zero, or as anything else.
6. The form takes me to every planted plot once, back and forth, and never to an empty one.
7. If the program stops, I lose no plot that I had entered.
8. My scores never appear under other varieties than their record's, unless I ask for that. I can't
   read a variety in record.json, or see there which plots share one.

## Other rules
- After a wrong stake she may retype it once, before the form says where she should be. If it then
  matches, the scores count again.
- An empty plot's stake, or one that isn't in the field, is a wrong stake.
- Every row's first and last plots are checked, so a field that's one column wide asks for each stake.
- Stakes are compared as numbers, so 007 is 7.
- A wrong stake while she's looking for a plot excludes nothing, since no unchecked scores are behind her.
- If she stopped with unchecked scores, she has to give their last stake or redo them. Esc can't skip that.
- If she skips the check before a turn, she has to say that she's at the row's end, or redo the scores.
- A check that she skips with Esc is asked for again after the next plot, if it was due.
- Stepping back stops at the last matching stake, and isn't possible in a recheck.
- Scores that were typed without Enter are dropped when the form asks for something else.
- A recheck shows no earlier score, but where it sends her, and the marks on its map, depend on which
  scores are missing or within a point of each other.
- A redone plot takes all three of its new scores, even one that's missing.
- If she finishes during a recheck, only the plots that she has redone count.
- The varieties are shown only once the finish is saved.
- If a save fails, the form says so at the top of the screen and keeps trying. If it still fails when
  she quits, the record is printed, scores and all, so that it isn't lost.
- One form at a time may use a folder.
- A record is refused if the field's planted plots or their stakes have changed.
- A record is refused if the field gives any plot another variety. One from before records kept their
  varieties takes those of the first file that opens it, and that's saved before any key is pressed.
- With `--new-names`, the results are shown only once the record has saved those varieties.
- A walk begins when its record is first saved. Until then, any field may use the folder.
- Names that differ only in capitals, or in spaces around them, are one variety.
- The results screen lists a variety's first six plots, and plot-scores.csv has them all.
- The two CSV files are written afresh whenever a finished record is opened and closed.
