# turfrate

A blind scoring form for turfgrass trial plots, in the terminal. It leads you back and forth along
the rows, asks for a stake number now and then, and repairs the record if you lose your place. The
varieties are revealed when you finish.

    stet build
    tmp/main examples/bluegrass.csv tmp/june

The second name is a folder for this walk. Each plot is saved there as you enter it, and the same
command carries on from where you stopped. The form is laid out for 80 columns and 24 rows.

## The field file
It's a CSV file with a line for each plot, in any order. Other columns are ignored.

    row,column,stake,variety
    1,1,101,Midnight
    1,2,102,
    1,3,103,Baron

A plot that has no variety, or no line, is empty. The route starts at the lowest planted row and
column, and turns around for each row that has something planted.

## Rating
Go to the stake that the form names, and type it. At each plot, type a digit each for color, density
and disease, and then Enter. Scores run from 1 to 9, and 9 is the best.

| Key | What it does |
|-|-|
| `.` | Leaves a trait missing, as in `7.5` |
| Backspace | Erases the last key |
| `b` | Erases the last plot, to score it again |
| `s` | Checks a stake now. Use it whenever you doubt your place |
| `?` | At a stake check, says that you don't know which plot you scored last |
| Esc | At a stake check, goes on without one |
| `q` | Quits for now |
| `f` | Finishes, even early, and reveals the varieties |

The form asks for the stake of **the plot that you scored last**: after 10 plots (or `--every N`),
on both sides of each turn, and before you stop.

## A wrong stake
The scores since the last matching stake are excluded, and the map marks the plots in doubt with
`?`. If you were one plot ahead or behind, the form sends you to score a few of them again, blind,
and compares. That shows where the slip was, in about five visits for ten plots that look different.
Scores before it are *confirmed*, those after it are *moved* to their own plots, and the rest are
*redone*. If you were further off, or your new scores fit no single slip, all of them are redone.

**A repair is only sure to be right if you slipped once, and repeat each score to within a point.**
If you're two or more points off, a plot can end up confirmed or moved with its neighbor's scores,
with no warning. Say that stakes 101 to 107 look like 777, 222, 888, 666, 866, 555 and 333. You skip
102, and in the recheck you give 104 a color of 8, where you first gave it 6. Plot 102, which you
never scored, ends as confirmed with 888. The form can't tell, since a steady rater who skipped a
later plot could have pressed the same keys.

Slips that cancel out between two stakes, such as a skip and a repeat, can't be noticed. So if you
find that you're off the route, press `s` before you step back onto it.

## Results
The last screen has each variety's mean, range and number of scored plots for each trait. When you
quit it, the folder gets `variety-summary.csv` and `plot-scores.csv`, where missing is an empty cell.

## What's proved
- The calls that reveal the scores and the varieties give nothing until you finish.
- Nothing in the record changes after the finish, and a score that a matching stake or a completed
  recheck has settled never changes at all.
- A stake matches only if it's that of the plot that the form gave your last scores to. After any
  other, no plot since the last match has a score that counts.
- Entering a plot gives it exactly those scores, in place of any others. It changes no other plot,
  unless it ends a recheck.
- A recheck ends only with every plot in doubt confirmed, moved or redone. If you made one slip, and
  your second scores are within a point of your first, each plot that you didn't redo gets scores
  that you really gave that plot. Telling the kind of slip from the stake, and putting the repaired
  scores back in the record, are only tested.
- A mean is that of the scores that are present, to the nearest hundredth, and lies between the
  lowest and the highest. If all are missing, there's none. Gathering a variety's plots is only
  tested.

The types give a plot one place for each trait, and don't allow a score of zero.
That scores and stakes reach the record only when it can take them is checked at run time, and so is
the shape of a saved record.

## What's only tested
Reading the field, the route, when stakes are asked for, how short a recheck is, what the screens
show and hide, saving and resuming (after a kill, a power cut or a full disk), and the CSV files. A
simulated walker skips and repeats plots in generated fields, and has to end with each plot's own
scores. test/walk.py runs the built program on 20,000 plots.
