# turfrate

A blind scoring form for turfgrass trial plots, in the terminal. It leads you back and forth along
the rows, asks for a stake number now and then, and repairs the record if you lose your place. The
varieties are revealed when you finish.

    stet build
    tmp/main examples/bluegrass.csv tmp/june

The second name is a folder for this walk. Each plot is saved there as you enter it, and the same
command carries on from where you stopped. The form is laid out for 80 columns and 24 rows.

A form never writes over another walk. If you rename its folder while it's open, it goes on saving in
the renamed one. If you remove the folder, or put another record.json in it, the form says NOT SAVED at
its next save, and prints its record when you quit. A new walk is refused in a folder that still has
another's CSV files.

## The field file
It's a CSV file with a line for each plot, in any order. The `note` column is optional, and a
heading's capitals or surrounding spaces make no difference. Other columns are ignored, but no two may
have the same heading, and each line needs a cell for every column.

    row,column,stake,variety,note
    1,1,101,Midnight,"Mower scalp, north edge"
    1,2,102,,
    1,3,103,Baron,

A plot that has no variety, or no line, is empty. The route starts at the lowest planted row and
column, and turns around for each row that has something planted.

`NA` is a variety like any other, so leave an empty plot's cell blank. Don't use ditto marks (`"`) in a
file that you type by hand. A pair of them is read as one quoted cell, which can swallow a plot's line,
and that plot is then taken to be empty.

A folder's record belongs to the plots, stakes and varieties that its walk began with. A file that has
others is refused, and the folder is left as it is. The file's name, the order of its lines, its other
columns, and a variety's capitals or surrounding spaces make no difference. A record from an earlier
version belongs to the first file that you open it with.

To correct a name, edit the file and open the folder once with `--new-names`. The record takes that
file's varieties, finished or not, and keeps every score and status.

record.json has one hash of all the plots' varieties, so it shows no name, nor which plots share one.
Someone who guessed every plot's variety could check the guess against it.

## Notes
Whenever the form asks for a plot's scores, on the route, in a recheck or in a second look, it shows
that plot's note just above the boxes. Each run of spaces, tabs and line breaks shows as one space,
and a note that's too long for its line ends in `…`. A blank note isn't shown, nor is an empty plot's.

Notes aren't kept in the record. You may add, change or remove them partway through a walk, without
`--new-names`, and the form has them the next time that you open it.

To keep the rating blind, the name of any variety in the field shows as `[variety]`, so "Baron
creeping in" becomes "[variety] creeping in". A name is taken as its runs of letters and its runs of
digits. It's hidden wherever a note has those whole runs one after another, in any capitals, whatever
spaces or marks are between or around them. So "TX 4417" and "tx4417" are hidden for TX-4417, and
"Award" for 'Award'. That goes even for a name that's an ordinary word or number: the varieties 5, 2
and T are hidden in "1.5", "2nd" and "Don't".

Part of a name, or a misspelling, still shows, as in "Midnight" for Midnight II, "Barons" for Baron, or
"BlueMoon" for Blue Moon. So does any other hint that you write, such as last month's score.

If a note doesn't fit the plot that you're at, press `s`, and do as the form says.

## Rating
Go to the stake that the form names, and type it. At each plot, type a digit each for color, density
and disease, and then Enter. Scores run from 1 to 9, and 9 is the best.

| Key | What it does |
|-|-|
| `.` | Leaves a trait missing, as in `7.5` |
| Backspace | Erases the last key |
| `x` | Flags the scores that you're entering for a second look, or unflags them |
| `b` | Erases the last plot, to score it again |
| `s` | Checks a stake now. Use it whenever you doubt your place |
| `?` | At a stake check, says that you don't know which plot you scored last |
| Esc | At a stake check, goes on without one |
| `t` | After Esc at a row's last check, says that the row really has ended, and turns |
| `r` | At a recheck's "Go to stake", has you redo every plot in doubt |
| `q` | Quits for now |
| `f` | Finishes, even early, and reveals the varieties |

Letter keys are lower case, so they do nothing while Caps Lock is on.

If you type more scores than there are boxes, here or in a second look, the form says `Too many scores`.
Backspace takes back the extra ones first. While any remains, Enter saves nothing: it empties the boxes,
keeps the flag, and has you score that plot again. If you had walked on without Enter, go back to it.

The form asks for the stake of **the plot that you scored last**: after 10 plots (or `--every N`),
on both sides of each turn, and before you stop. A plot that you erased, or left without Enter,
doesn't count as scored. If you have walked on when you press `s`, `q` or `f`, go back to the plot
that you scored last. Do so even if you then press Esc, since the next directions start from there.

## A wrong stake
The scores since the last matching stake are excluded, and the map marks the plots in doubt with
`?`. If you were one plot ahead or behind in the same row, the form sends you to score a few of them
again, blind, and compares. That shows where the slip was, in about five visits for ten plots that look
different. Scores before it are *confirmed*, those after it are *moved* to their own plots, and the
rest are *redone*. If you were further off or in another row, or your new scores fit no single slip,
all of them are redone.

**This short recheck is only sure to be right if you slipped once, and repeat each score to within a point.**
If you're two or more points off, a plot can end up confirmed or moved with its neighbor's scores,
with no warning. Say that stakes 101 to 107 look like 777, 222, 888, 666, 866, 555 and 333. You skip
102, and in the recheck you give 104 a color of 8, where you first gave it 6. Plot 102, which you
never scored, ends as confirmed with 888. The form can't tell, since a steady rater who skipped a
later plot could have pressed the same keys.

If you don't trust yourself to within a point, press `r` on a recheck's "Go to stake" screen. It's
listed while an old score could still be kept. Plots that you've already redone keep their new scores.
Every other plot in doubt is excluded until you redo it, in walking order, even if the map had it as
confirmed or moved. The choice is saved at once, can't be taken back, and covers only that recheck.

Slips that cancel out between two stakes, such as a skip and a repeat, can't be noticed. So if you
find that you're off the route, press `s` before you step back onto it. Several slips that
leave you one plot off can be taken for one, and repaired wrongly.

Going without a row's first stake can let a backward row pass. If you enter from the wrong end, the
stake in the row's middle still matches, and vouches for the scores before it.

## A second look
Before you finish, you can go back, still blind, to the plots that are *due*: those that you flagged,
and those with a *gap* that haven't had a second look. A gap is a missing score for a trait that at
least half of the scored plots have. The "Finish?" screen counts them, and its map marks them `x`. You
may finish anyway, and their scores count as they are.

These keys work on that screen, even partway through the field, once no score is unchecked or excluded.

| Key | What it does |
|-|-|
| `x` | Asks for a scored plot's stake, and flags or unflags it. Esc cancels |
| `g` | Sends you to the due plots, in walking order |

At each plot, type its stake. A flagged plot asks for all three traits afresh, takes all three, even a
missing one, and becomes *redone*. Any other asks only for its gaps. Enter saves the plot, which is
then due again only if you flag it. Esc passes over a plot, and `f` goes back to "Finish?".

A flag belongs to its scores. It goes if they're dropped, erased or redone, and a repair moves it with
them.

## Results
The last screen has each variety's mean, range and number of scored plots for each trait. When you
quit it, the folder gets `variety-summary.csv` and `plot-scores.csv`, where missing is an empty cell.
They're meant for a statistics program. In a spreadsheet, import the variety column as text, or a
name such as 007 or 4-17 may turn into a number or a date.

The last column of `plot-scores.csv`, `second_look`, has `due` for a plot that was due at the finish,
and `done` for any other that had a second look. So does the last screen's list of plots.

## What's proved
The numbers are those of the rules in NOTES.md. The proofs are about the route, the record and the
results. These parts are only tested, whichever rule they serve:
- the keys, including which plot a key or a second look's stake acts on, and when a stake is asked for
- all that the screen shows or hides, including its directions
- reading the field file's lines and cells, saving the record and writing the CSV files

1. **Blind rating.** There are no results until you finish. Finishing leaves each plot's scores and
   status as they were. After it, nothing in the record changes, except its varieties (see 8).
2. **A wrong stake.** A stake matches only if it's that of the plot that the form gave your last
   scores to. After any other, each plot since the last match is excluded, and has no score that
   counts. If the stake matches when you retype it, the record is as if there had been no typo. That
   you get just one retry is only tested.
3. **Repairs.** Within a row, the next plot's stake is taken for a skip, and the previous plot's for a
   repeat. After any other, such as one from another row, every plot in doubt has to be redone. That's
   proved of the stake that you typed last. That one from another row has the same effect when you
   retype it as a different wrong stake is only tested. A recheck ends only when each plot in doubt is
   confirmed, moved or redone. A redone plot keeps its new scores, and plots that weren't in doubt
   don't change.

   The recheck ends, and each plot in doubt gets scores that you gave at that plot, if:
   - you skipped or repeated just one plot,
   - you typed the stake of **the plot that you scored last**, even if you had walked on from it, and
   - you repeat each score to within a point.

   Otherwise a plot can get another's scores (see "A wrong stake"). Even then, old scores are kept only
   if one slip, or a stake that was read one plot off, fits all your new scores to within a point.
   Whether a plot is called confirmed or moved is only tested, and so is how short a recheck is.
4. **One score for each trait.** Entering a plot gives it exactly those scores, in place of any
   others. It changes no other plot, unless it ends a recheck. Stepping back drops the last plot's
   scores and no others. A score that a matching stake or a completed recheck has settled changes
   only in a second look (see 10).
5. **Means.** Each plot is listed once, with its own scores, under its own variety. A variety's mean
   is that of the scores that are present, to the nearest hundredth, and lies between the lowest and
   the highest. If all are missing, there's none. Which spellings are one variety is only tested.
6. **The route.** It has each planted plot that was read from the field file once, and no empty one,
   and no two share a stake. It takes the rows in order, and turns around for each. Outside a recheck
   or a second look, the plot to score is the first unrated one.
7. **Saving.** This is only tested.
8. **Your own varieties.** A record opens only with its own plots and stakes. Once it has a hash of its
   varieties, a file with another hash is refused unless you allow new names. There are no results
   for that file until the record has taken its hash, which changes nothing else in the record. It's
   only tested that a record's own file opens it, that other varieties give another hash, that
   `--new-names` is what allows new names, and that record.json gives no variety away.
9. **Redoing all.** The choice leaves redone plots as they are, and the rest excluded. Nothing brings
   their old scores back. The plot to score is always the first excluded one, and entering it changes
   no other plot. The next recheck begins as a short one again.
10. **A second look.** A scored plot is due just when it's flagged, or has a gap and isn't marked as
    having had a second look. That nothing but a second look sets that mark is only tested. A second
    look changes one plot, which is then not due. A flagged plot takes all three new scores and is
    redone, so its old ones are gone. Any other takes new scores only for its gaps, and keeps the rest
    and its status.
11. **Flags.** Entering a plot, stepping back and checking a stake keep or drop a flag along with its
    scores. A plot that's confirmed or moved has scores and a flag that you entered together, even if
    the repair was wrong. Flagging a plot later changes its flag and nothing else.
12. **A plot's own note.** Each note that was read stays with its plot when the route is put in order,
    and when names are hidden. That its names are hidden, and its other words kept, is only tested.
13. **Notes change nothing.** This is only tested.
14. **A stake from another row.** See 3.
15. **Too many scores.** Each score that you type is added to those before it, even if it has no box.
    Enter at a plot's boxes leaves the record as it was unless there are exactly as many scores as
    boxes. That it then saves them is only tested, as are Backspace and emptying the boxes.
16. **Other walks.** A form writes only in the one folder that it opened and locked, whatever that's
    called by then. That it leaves alone another walk's files in that same folder is only tested.

A plot has one place for each trait, and a score can't be zero. The build refuses any code but the
results' that asks the field for a plot's variety, and any but main's that gives a record a field's
varieties.

## What's checked at run time
Scores and stakes reach the record only when it can take them. It takes a second look only at a plot
that's due, and neither that nor a flag by stake while a score is unchecked or excluded, or after the
finish.

A saved record has to have the right shape, and no plot left unrated, unchecked or excluded among the
settled ones. If it has a recheck, the next plot to score has to be one that's still in doubt. That
the form saves no other kind of recheck is only tested. An edit by hand that keeps to those rules
isn't noticed.

Before it writes any file, the form checks that record.json is missing, or as it last read or wrote it.
A record that's copied in during that very save isn't noticed. CSV files that are beside a record are
taken to be that walk's.

## How the rest is tested
- A simulated walker skips and repeats plots in generated fields, and has to end with each plot's own
  scores. So does another, who knows only what the screen says, and also steps back, leaves plots half
  scored, begins a check after she has walked on, goes without stakes, chooses to redo all and takes
  second looks.
- Generated walks of up to 80 moves have typos, rechecks, restarts and second looks. Each is made
  again with other scores, and every screen has to be the same. If a walk searches for a slip, the
  other scores are as close to one another as the first were, since the search depends on that. The
  screens that say what's due are compared only when the gaps match.
- Every pair of a wrong stake and its retyping is tried at each plot of a field of three rows.
- Generated scores, flags and Backspaces are typed at each kind of boxes, beside a plain model.
- Generated flags and second looks are typed at the form, and compared with a plain model.
- Such walks are also made with and without notes. The form has to be the same after each move, and
  show a note just when it asks for that plot's scores. Hiding names is compared with a plain model.
- The real program makes such walks too, through kills and power cuts. It has to print no variety,
  look the same as a form that has none, and end with the same record.
- A short walk is run with kills, power cuts and disk faults in the middle of its saves. No plot that
  was accepted without a warning may be lost, and once the names are seen, the record stays finished.
- An open form's folder is renamed, removed or copied over, before, during and after its walk. The
  walk that takes its place has to keep every file as it was.
- Generated field files are followed to the two CSV files, and compared with a plain model.
- Generated fields are reopened with a plot respelled or two swapped, and have to be refused just when
  a plot's variety has changed.
- Examples cover when stakes are asked for, how short a recheck is, and files that are refused.
- test/walk.py runs the built program on 20,000 plots, whose notes name their varieties, and renames
  a folder under it.
