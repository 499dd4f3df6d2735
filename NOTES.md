# Notes

## Open questions about the spec
- **What is the scale?** The spec gives none. Every trait is scored from 1 to 9 with 9 the best, as
  is usual in turf trials, so a disease score of 9 means no disease.
- **What confirms a score that she may not see?** She scores a few of the plots again, blind, and
  the form compares. This assumes that there was one slip, and that she repeats a score to within
  one point. Would the owner rather have every plot redone?
- **Do scores count if no stake was read after them?** They do, since the spec excludes scores only
  after a mismatch. The results mark them as unchecked.

## Rules that must always hold
1. I see no variety name and no earlier score until I finish, and after that I can't change a score.
2. After a wrong stake, no score since the last matching stake counts until it's confirmed or redone.
3. A repair never gives one plot's scores to another.
4. A plot has at most one score for each trait, and a score that a stake has vouched for stays as it is.
5. A missing score is never counted as zero, or as anything else.
6. The form takes me to every planted plot once, back and forth, and never to an empty one.
7. If the program stops, I lose no plot that I had entered.
