# Notes

## Open questions
None.

## Rules that must always hold
1. Every number in the range has exactly one cell, and no two share one.
2. Primality is never guessed: a number is called prime exactly when it is.
3. Each printed formula gives every number on its marked ray.
4. A ray that's shorter than the chosen minimum is never ranked.
5. No qualifying ray is left out of the ranking for a less surprising one.
6. In either theme, a cell's color tells the truth about its number.
7. No outline, and no line to a badge, hides any part of a prime or, with cells under five pixels wide, of a ranked ray's cell. They may cover any other number.
8. The poster's table and outlines show the same rays, in the same order, as the printed ranking.
9. A name that's refused makes no file and changes none.
10. Trimmed and put together, the sheets are exactly the poster. No part is missing, and none appears twice.
11. A failed run never leaves a mix of old and new sheets. If it fails before its new wall is in place, it destroys no old sheet or leftover.
12. No run replaces or removes a sheet or a leftover that's read-only, or is a folder, a link or a pipe. If one is in its way, it names the first, and saves and removes nothing. A link isn't followed, and a file that nobody has permission to write is read-only even for root.
13. `--clean` removes nothing but leftovers, as README.md defines them.
14. `--clean` answers for the leftovers that are there when its turn comes. After it succeeds, none of those remains, and the printed count is the number that it removed. One that arrives later may stay.
15. Where sheets are saved doesn't depend on how their folder is spelled. Every spelling that works for one picture works for sheets, and for `--clean`.

## Other rules
**Rays**
- A ray is a line of touching cells that runs outward to the chart's edge, from as far in as one rising quadratic with the layout's own n² term holds: 4n² in the square spiral, 3n² in the hexagonal one and n² in the triangle. Any three numbers fit some quadratic, so a line with another term, such as 9, 11, 29 in the square spiral (8n² - 6n + 9), isn't a ray. A line through the center is two rays. Neither a stretch in the middle of a ray nor a line of knight's moves is ranked.
- A ray qualifies for the ranking if it has at least the minimum length and its richness is over 1. There may be fewer than `--top` that do.
- Richness and surprise are rounded to a millionth before they're compared. Of two tied rays that start at the same number, the one that ends at the smaller number comes first.
- In working out the usual count of primes, 0 and 1 add nothing, and 2 adds one.

**The picture**
- Spirals run counterclockwise from the center. The triangle's rows have 1, 3, 5 and so on numbers, from left to right. The count is kept exactly, so the last ring or row may be partly filled.
- A prime is a twin even if its partner is just outside the range.
- When colorings are combined, twins win over primes, and primes over divisors. With `twins` alone, the other primes are dim.
- Counts of divisors are colored in bands that double, up to 129 and over. 0 and 1 have a color of their own.
- An outline is at least five pixels wide inside. The line down its middle begins at n = 0, and may run a few pixels past the chart's edge.
- Hexagonal cells under six pixels wide are drawn as staggered rectangles.
- A chart over 4,194,304 pixels wide is refused, since its pixels couldn't be addressed.
- In light, each prime's color has a WCAG contrast of at least 3:1 against every color of a non-prime cell that can appear with it. Lettering has at least 4.5:1 against its paper, cell or badge. An outline has the color of its row in the table, so it's dark too, and is told from the primes by its hue.

**Sheets**
- A piece spans the paper between its 10 mm margins, and is a whole number of pixels tall. Whatever lies past the poster's edge is white, in either theme.
- An SVG sheet's trim marks and label are black, outside the piece, and at least 5 mm from the paper's edge.
- The printed size is the poster's own, and not that of the sheets together.
- Needing more than 99 rows is a wrong option even without `--out`. It's only found after the sieving, since the key and the ranking add to the poster's height.

**Saving sheets**
- A run says that it's waiting for its turn after two seconds, once, and then waits with no limit. A shorter wait is silent.
- If the disk fails again while the old sheets are being put back, those that remain are kept in the hidden folder, and the message names it.
- If the hidden folder is deleted before the new wall is in place, every old sheet that wasn't in it is kept. A leftover that goes with it counts as a lost sheet.
- If the hidden folder can't be removed, the run says so. Its exit code doesn't change unless a leftover is still in there, and then it prints no ranking and exits with 1.
- If the sheets are saved but the ranking can't be printed, the run exits with 1, and the new set stays.
- If standard output is one of the sheets, or a leftover that `--clean` removes, the ranking goes to standard error.
