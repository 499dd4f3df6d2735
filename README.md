# turfrate

turfrate is a terminal form for scoring the plots of a turfgrass trial blind. It leads you back and
forth along the rows while you score each plot's color, density and disease. It asks for a stake number
now and then, and if you have lost your place, it helps you repair the scores. When you finish, it
reveals the varieties and gives their means.

## An example
Build the program, and open a trial of five plots in a terminal of at least 80 columns and 24 rows.

    stet build
    tmp/main examples/five_plots.csv tmp/june

The first name is the field file, and the second is a new folder for this walk. Type these keys.

| The form says | You type |
|-|-|
| Go to stake 101 | `101`, Enter |
| Score the plot that you're at | `785`, Enter, for color 7, density 8 and disease 5 |
| Go on to the next plot | `896`, Enter |
| Go on to the next plot | `674`, Enter |
| Stake check | `103`, Enter |
| Turn into row 2, at column 3 | `987`, Enter |
| Stake check | `203`, Enter |
| Walk past 1 empty plot | `563`, Enter |
| Stake check | `201`, Enter |
| Finish? | `y` |

The last screen has each variety's mean, range and number of scored plots.

    Variety              Plots  Color           Density         Disease
    Baron                3      6.00  5–7 (3)   7.00  6–8 (3)   4.00  3–5 (3)
    Midnight             2      8.50  8–9 (2)   8.50  8–9 (2)   6.50  6–7 (2)

Press `q` to quit. Those figures are now in tmp/june/variety-summary.csv, and tmp/june/plot-scores.csv
has each plot's scores. In both files, a missing score is an empty cell.

    variety,stake,row,column,color,density,disease,status,second_look
    Baron,101,1,1,7,8,5,checked,
    Baron,103,1,3,6,7,4,checked,
    Baron,201,2,1,5,6,3,checked,
    Midnight,102,1,2,8,9,6,checked,
    Midnight,203,2,3,9,8,7,checked,

## Walking a trial
### Write the field file
The field file is a CSV file with a line for each plot, in any order. The example's begins like this,
and examples/bluegrass.csv is a larger one.

    row,column,stake,variety,note
    1,1,101,Baron,
    1,2,102,Midnight,Sprinkler head

The form skips a plot that has no variety, or no line. The `note` column is optional. A plot's note is
shown while you score it, with `[variety]` in place of any variety's name.

### Score the plots
Go to the stake that the form names, and type it. At each plot, type a digit each for color, density
and disease, and then press Enter. Scores run from 1 to 9, and 9 is the best.

| Key | What it does |
|-|-|
| `.` | Leaves a trait missing, as in `7.5` |
| Backspace | Erases the last key |
| `b` | Erases the last plot, so that you can score it again |
| `x` | Flags these scores for a second look, or unflags them |
| `s` | Checks a stake now |
| `q` | Quits for now |
| `f` | Goes to "Finish?", even early |

Each plot is saved in the folder's record.json as you enter it, and the same command carries on from
where you stopped. If you correct a variety's name in the field file, add `--new-names` once.

### Check your place
The form asks for the stake of **the plot that you scored last** after every 10 plots (or `--every N`),
on both sides of each turn, and before you stop. If you have walked on, go back to that plot. Press Esc
if it has no stake, or `?` if you don't know which plot it was. Press `s` whenever you doubt your
place, and do so before you step back onto the route.

A wrong stake excludes the scores since the last matching one, unless you retype it and it matches. If
you were one plot ahead or behind in the same row, a *short recheck* has you score a few plots again,
blind, to find the slip. That takes about five visits for ten plots that look different. Scores before
the slip are *confirmed*, those after it are *moved* to their own plots, and the rest are *redone*.
After any other slip, you redo them all. **A short recheck can be wrong: see [Limits](#limits).**

### Take a second look, and finish
The "Finish?" screen counts the plots that are *due* for a second look. A plot is due if you flagged
it, or if it has a *gap* and hasn't had a second look. A gap is a missing score for a trait that at
least half of the scored plots have.

Press `x` there to flag or unflag a plot by its stake, and `g` to go back to the due plots, still
blind. A flagged plot asks for all three scores afresh, and any other only for its gaps. Press `y` to
finish, whether or not any is due. Nothing can be changed after that.

## Limits
**A short recheck is only sure to be right if you slipped once, and repeat each score to within a
point.** Otherwise a plot can be confirmed or moved with its neighbor's scores, with no warning. Say
that you skip 102, and in the recheck you give 104 a color of 8, where you first gave it 6. Plot 102
can then be confirmed with 103's scores, since a steady rater who skipped a later plot could have
pressed the same keys. If you don't trust yourself to within a point, press `r` on a recheck's "Go to
stake" screen, and redo every plot in doubt.

**Losing your place**
- Slips that cancel out between two stakes, such as a skip and a repeat, can't be noticed. Several
  that leave you one plot off can be taken for one, and repaired wrongly.
- If you enter a row from the wrong end and go without its first stake, the stake in its middle still
  matches, and vouches for the scores before it.

**The field file**
- A stake can't be corrected once a walk has begun, even with `--new-names`.
- `NA` is a variety like any other, so leave an empty plot's cell blank.
- Spaces inside a name count, so "Blue Moon" with one space and with two are different varieties.
- A pair of ditto marks (`"`) is read as one quoted cell. It can swallow a plot's line, and that plot
  is then taken to be empty.
- A no-break space beside a heading is part of it. After `note`, it drops every note with no warning.

**Notes**
- Part of a name or a misspelling still shows, as in "Midnight" for Midnight II or "BlueMoon" for Blue
  Moon. So does any other hint, such as last month's score.
- A name is hidden even where it's an ordinary word or number, so the varieties 5, 2 and T are hidden
  in "1.5", "2nd" and "Don't".

**Keys**
- Letter keys do nothing while Caps Lock is on, and there's no warning.
- Backspace does nothing on a terminal that sends it as Ctrl-H.

**The folder**
- A record from before records kept their varieties takes those of the first file that opens it, even
  another trial's.
- An edit to record.json that leaves it valid isn't noticed, even one that undoes the finish.
- record.json has one hash of all the plots' varieties, so someone who guessed them all could check
  the guess.
- A record that's copied in during the very moment of a save is overwritten. CSV files beside a record
  are taken to be that walk's.

**Results**
- The last screen's table cuts a name at 20 columns. Select a variety to see all of its name.
- A spreadsheet may turn a name such as 007 or 4-17 into a number or a date, so import that column as
  text. The files are meant for a statistics program.

## What's proved, and what's only tested
The numbers are those of the rules in NOTES.md. The proofs are about the route, the record and the
results. These parts are only tested, whichever rule they serve:
- the keys, including which plot a key or a second look's stake acts on, and when a stake is asked for
- all that the screen shows or hides, including its directions
- reading the field file's lines and cells, saving the record and writing the CSV files

Everything below is proved, unless it says otherwise.

1. **Blind rating.** There are no results until you finish. Finishing leaves each plot's scores and
   status as they were. After it, nothing in the record changes, except its varieties (see 8).
2. **A wrong stake.** A stake matches only if it's that of the plot that the form gave your last
   scores to. After any other, each plot since the last match is excluded, and has no score that counts.
3. **Repairs.** Within a row, the next plot's stake is taken for a skip, and the previous plot's for a
   repeat. After any other, every plot in doubt has to be redone. A recheck ends only when each plot in
   doubt is confirmed, moved or redone. A redone plot keeps its new scores, and plots that weren't in
   doubt don't change.

   The recheck ends, and each plot in doubt gets scores that you gave at that plot, if you skipped or
   repeated just one plot, typed the stake of the plot that you scored last, and repeat each score to
   within a point. Even if you don't, old scores are kept only if one slip, or a stake that was read
   one plot off, fits all your new scores to within a point. Whether a plot is called confirmed or
   moved is only tested, and so is how short a recheck is.
4. **One score for each trait.** Entering a plot gives it exactly those scores, and changes no other
   plot unless it ends a recheck. Stepping back drops the last plot's scores and no others. A score
   that a matching stake or a completed recheck has settled changes only in a second look.
5. **Means.** Each plot is listed once, with its own scores, under its own variety. A variety's mean
   is that of the scores that are present, to the nearest hundredth, and lies between the lowest and
   the highest. If all are missing, there's none. Which spellings are one variety is only tested.
6. **The route.** It has each planted plot that was read from the field file once, and no empty one,
   and no two share a stake. It takes the rows in order, and turns around for each. Outside a recheck
   or a second look, the plot to score is the first unrated one.
7. **Saving.** This is only tested.
8. **Your own varieties.** A record opens only with its own plots and stakes. Once it has a hash of its
   varieties, a file with another hash is refused unless you allow new names. There are no results
   for that file until the record has taken its hash, which changes nothing else in the record. It's
   only tested that a record's own file opens it, that other varieties give another hash, that
   `--new-names` is what allows new names, and that record.json gives no variety away.
9. **Redoing all.** The choice leaves redone plots as they are, and the rest excluded. Nothing brings
   their old scores back. The plot to score is always the first excluded one, and entering it changes
   no other plot. The next recheck begins as a short one again.
10. **A second look.** A scored plot is due just when it's flagged, or has a gap and isn't marked as
    having had a second look. That nothing else sets that mark is only tested. A second look changes
    one plot, which is then not due. A flagged plot takes all three new scores and is redone. Any
    other takes new scores only for its gaps, and keeps the rest and its status.
11. **Flags.** Entering a plot, stepping back and checking a stake keep or drop a flag along with its
    scores. A plot that's confirmed or moved has scores and a flag that you entered together, even if
    the repair was wrong. Flagging a plot later changes its flag and nothing else.
12. **A plot's own note.** Each note that was read stays with its plot when the route is put in order,
    and when names are hidden. That its names are hidden, and its other words kept, is only tested.
13. **Notes change nothing.** This is only tested.
14. **Retyping a stake.** If it then matches, the record is as if there had been no typo. If the stake
    that you typed last is from another row, every plot in doubt has to be redone. That the same goes
    for your first try, and that you get just one more, is only tested.
15. **Too many scores.** Each score that you type is added to those before it, even if it has no box.
    Enter at a plot's boxes leaves the record as it was unless there are exactly as many scores as
    boxes. That it then saves them is only tested, as are Backspace and emptying the boxes.
16. **Other walks.** A form writes only in the one folder that it opened and locked, whatever that's
    called by then. That it leaves alone another walk's files in that same folder is only tested.

The build refuses a score of zero, any code but the results' that asks for a plot's variety, and any
but main's that gives a record a field's varieties.

Some rules are checked as the program runs. The record takes a score, a stake, a flag or a second look
only when it can. A saved record is refused if it has the wrong shape, an unsettled plot among the
settled ones, or a recheck whose next plot isn't in doubt. Before each save, the form checks that
record.json is missing, or as it last read or wrote it.

The tests have simulated walkers who skip and repeat plots, and must end with each plot's own scores.
Generated walks are repeated with other scores and notes, to show that the screen gives nothing away.
The real program is run through kills, power cuts, disk faults and renamed folders. Typed scores,
second looks, hidden names and the CSV files are compared with plain models, and test/walk.py runs the
built program on 20,000 plots. To run all the checks:

    stet prove --thorough
    stet test --thorough --scripts
