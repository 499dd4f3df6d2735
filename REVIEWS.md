# Reviews

## 2027-01-08, at 96da44d
I ran the built program at 80 columns and 24 rows. In keys, a space is Enter. Unless a case says
otherwise, the field is one row, with stakes 101 to 108.

### What I tried
- 100 random walks with shuffled lines, empty plots, notes, a slip between stakes, flags, `r`, second
  looks and hangups. Each ended with every plot's own scores, and showed no variety or misplaced note.
- Notes that are long (to 1 MB), wide, or have control characters or names. Field files that are cut
  short, doubled, misquoted, not UTF-8 or piped in, and the program's own results as a field.
- A record that's cut short, doubled or linked. A folder that's shared, linked, removed or renamed.
- Odd names and 19-digit stakes in the CSV files, 200,000 plots with notes, and the start of a recheck
  of 1,501 plots. No step that I timed took over a second.

### Bugs, worst first
**1. After `s`, the form tells her to stay when she has to go back, and so a repeat can pass as checked.**
- Input: 105's note is "Sprinkler head". She scores 102 twice, with `101 111 333 333 555 `, so 555 was
  for 103. The form says "Go on to the next plot", and shows 105's note. She walks on to 104, and sees
  no sprinkler. README.md says "press `s` before you move", and the screen then says "Stay at the plot
  that you scored last, and type its stake." She stays, and types `104 `.
- Right: the form has just sent her on from the plot that she scored last, so it should tell her to go
  back to it. Its stake, 103, starts a recheck. The form does say to go back if she has typed a digit.
- Seen: "The stake matches", and "Go on to the next plot". After `777 999 222 444 108 yq`, 103 has
  102's scores, and 104, which she never scored, has 103's. Both are `checked`.
- The same happens with no note, if 105 is empty and she obeys "Walk past 1 empty plot. If that's not
  what you see, press s." A careful reader may go back anyway, but "stay" and "scored last" name two
  different plots just when `s` is needed.

**2. If a folder is renamed while its form is open, that form overwrites a new walk of the same name.**
- Input: open folder `w`, and type `101 111 222 `. Rename `w` to `old`. In another terminal, open `w`
  and type `101 999 888 777 666 q104 `. In the first, type `333 q103 `.
- Right: the second walk keeps its four plots (rule 7, and "One form at a time may use a folder"). One
  of the forms should refuse, or say NOT SAVED.
- Seen: both exit with 0, and neither warns. `w` has the first walk's 111, 222 and 333, and the second
  walk's scores are nowhere. If the second walk had finished (`f104 yq` in place of `q104 `), `w` is
  unfinished again, though she has seen the varieties. It takes two open forms, so it should be rare.

**3. Where varieties are numbered or lettered, a name is hidden inside a longer number or word.**
- Input: the varieties are 1, 2 and 5, and 101's note is `Rut 1.5 m from the 2nd valve`. Type `101 `.
- Right: the note as she wrote it. README.md says that a name isn't found "inside a longer word or
  number".
- Seen: `Note: Rut [variety].[variety] m from the [variety]nd valve`. With varieties S and T, "Don't
  score the mower's rut" shows as `Don'[variety] score the mower'[variety] rut`.

**4. A no-break space after the heading `note` drops every note, with no warning.**
- Input: the headings are `row,column,stake,variety,note` and then U+00A0, as pasted text may have. The
  one plot is `1,1,101,Baron,Wet`. Type `101 `.
- Right: `Note: Wet`, since a heading's surrounding spaces make no difference. In a note, that
  character does count as a space.
- Seen: the form opens, and has no note.

### For the owner to decide
I saw each of these too. They're documented, or could be meant, but could hurt.
- **A note shows a name unless it's spelled just as in the variety column.** If that has `'Midnight'`,
  in a cultivar's quotes, and `Baron (check)`, then "Midnight and Baron creeping in" is shown in full.
  So is "Baron" for `Baron®`, "Midnight" for `Midnight II`, and `PST–K4–3` with dashes for hyphens.
- **Stray quotes in notes can drop plots.** If a file that's typed by hand has a ditto mark, `"`, as the
  note of both 102 and 103, it's still good CSV. 103 is then taken for empty, and is left out of the
  results, and 102 shows `Note: 1,3,103,Glade,`. Should a note that holds a plot's line be refused?
- **Several slips can be repaired wrongly, even for a steady rater.** In a row of ten, she skips 102,
  repeats 104 and skips 108: `101 111 999 333 333 777 159 951 195 915 s110 110 `, and then
  `105 777 107 951 108 519 109 195 `. 102 and 103 are `confirmed` with the scores of 103 and 104. A skip
  and a repeat alone start no recheck, and their scores are `checked`.
- **A record from an earlier version takes the first file that opens it.** With another trial's file,
  a finished one's CSV files were rewritten under that trial's names, with no question.
- **Spaces inside a name count.** `Blue Moon` with one space and with two are two varieties, each with
  its own means.
- **A finished record can be reopened for scoring** by editing `is_finished` in record.json.

README.md's example of a rater who's two points off goes as it says. The owner has settled that one.

## 2027-01-08, a second review, at bbb9541
I looked where the review above didn't, with the same way of writing keys and the same default field.
The code hasn't changed since, so its four bugs are still open.

### What I tried
- 240 rechecks that were begun in three earlier versions, killed, and finished in this one. Each record
  opened, and in the 120 with a steady rater, each plot ended with its own scores.
- 100 walks of 120 random moves, with wrong stakes, stray keys and restarts. None panicked, showed a
  variety or left a record that was refused. 100 more scored an empty plot, and were repaired rightly.
- Slips that aren't a skip or a repeat. Other terminals' keys, a paste, a held key and small screens.
- Leaving the results by a signal or a closed terminal, and quitting or finishing while saves fail.
  Both CSV files were written in the first case, and in the second a printed record could be reopened.
- Odd folder paths, field files as Excel and R write them, and long or look-alike names.
- A second look, ranking and means on 20,000 scored plots. The means were right, and no key was slow.

### One small bug
**1. Backspace does nothing on a terminal that sends it as Ctrl-H.**
- Input: a terminal whose Backspace is byte 8, here with `TERM=vt220` and `stty erase ^H`. She means
  785, and types `101 77`, Backspace, and `85 q101 `.
- Right: 101 has 785, as it does when Backspace is byte 127. README.md says that it "erases the last key".
- Seen: nothing is erased, and 101 is `checked` with 778. The boxes do show that before Enter, and the
  5 gets a warning. A stake can't be corrected either, so `11`, Backspace, `01 ` is a wrong stake for
  101. Most terminals send 127, so it should be rare.

### For the owner to decide
I saw each of these. They fall in documented gaps, or could be meant, but the first three end in wrong scores.
- **Straying once into the next row is taken for a skip, and can be repaired wrongly for an exact rater.**
  The rows are 101 to 104 and 201 to 204. She scores 101, drifts across, and scores 202, 203 and 204:
  `101 777 555 222 444 204 204 `. Since 204 follows 104 on the route, the recheck is a short one. 102 and
  103 both look like 555: `103 555 102 555 `. The form says "The record is repaired", and 104, which she
  never saw, is `moved` with 203's 222. With rows of eight and random scores from 4 to 8, 14 of 100 such
  walks ended with a wrong score. README.md claims only a skip or a repeat, but rule 3 says "slipped
  once". Should a wrong stake from another row have her redo all?
- **Entering a row of three from the wrong end can pass, if she goes without its first stake.** The rows
  are 101 to 103 and 201 to 203. She enters row 2 at 201, whose stake is missing: `101 555 555 555 103 111 `,
  Esc, and `555 202 999 203 203 201 111 `. The middle stake matches, so the recheck redoes only 201. The
  form says "The record is repaired", and 203 is `checked` with 201's 111, though she gave it 999.
- **Enter takes a plot that was given too many digits.** After `101 777 2.8 555 103 g102 ` in a row of
  three, the second look asks only for density. From habit she types all three traits, `298 `, and the
  density is saved as 2. On the route, a bounced key in `7785 ` saves 778. The warning is "Press Enter
  before you score the next plot", which is the very key that saves them.
- **Caps Lock turns off the letter keys, with no warning.** `X785 ` saves a plot with no flag, and
  `785 B786 ` puts her correction on the next plot.
- **A typo in the file's stakes can't be corrected once a walk has begun.** If the file has 180 for 108,
  and she mends it after three plots, the record is refused, even with `--new-names`.
- **`NA` is a variety.** R writes that for a missing name, so the form sends her to those empty plots.
- **The results' list cuts names at 20 columns.** "Kentucky bluegrass Baron" and "Kentucky bluegrass
  Midnight" both show as `Kentucky bluegrass …`. She has to select each to see which it is.
