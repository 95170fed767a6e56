# Notes

## Open questions
None.

## Rules that must always hold
1. Every number in the range has exactly one cell, and no two share one.
2. Primality is never guessed: a number is called prime exactly when it is.
3. Each printed formula gives every number on its marked ray.
4. A ray that's shorter than the chosen minimum is never ranked.
5. No qualifying ray is left out of the ranking for a less surprising one.
6. In either theme, a cell's color tells the truth about its number, and no outline hides a prime. With cells under five pixels wide, no outline hides any part of a ranked ray's cell.
7. The poster's table and outlines show the same rays, in the same order, as the printed ranking.
8. A name that's refused makes no file and changes none.
9. Trimmed and put together, the sheets are exactly the poster. No part is missing, and none appears twice.
10. A failed run never leaves a mix of old and new sheets.
11. `--clean` removes nothing but leftovers. A leftover is in the sheets' folder, under exactly a name that this `--out` could give a sheet, in rows 01 to 99 and columns 01 to 20, but that the new wall doesn't use.
12. `--clean` answers for the leftovers that are there when its turn comes. After it succeeds, none of those remains, and the printed count is the number that it removed. One that arrives later may stay.
13. A run that fails before its new wall is in place destroys no old sheet.
14. No run replaces or removes a read-only sheet. One that nobody has permission to write is read-only even for root.
15. Where sheets are saved doesn't depend on how their folder is spelled. Every spelling that works for one picture works for sheets, and for `--clean`.

## Other rules
- Spirals run counterclockwise from the center. The triangle's rows have 1, 3, 5 and so on numbers, from left to right. The count is kept exactly, so the last ring or row may be partly filled.
- A ray is a line of touching cells that runs outward to the chart's edge, from as far in as one rising quadratic with the layout's own n² term holds: 4n² in the square spiral, 3n² in the hexagonal one and n² in the triangle. Any three numbers fit some quadratic, so a line with another term, such as 9, 11, 29 in the square spiral (8n² - 6n + 9), isn't a ray. A line through the center is two rays. Neither a stretch in the middle of a ray nor a line of knight's moves is ranked.
- A ray qualifies if it has at least the minimum length and is richer than usual: its richness, primes ÷ usual, is over 1 when rounded to a millionth. No other ray is ranked, so there may be fewer than `--top`.
- Rays are ranked by surprise, (primes − usual) ÷ √usual, with the highest first. It's compared to a millionth. In a tie, the ray that starts at the smaller number comes first, and of two that start together, the one that ends at the smaller number.
- In working out the usual count of primes, 0 and 1 add nothing, and 2 adds one.
- A prime is a twin even if its partner is just outside the range.
- When colorings are combined, twins win over primes, and primes over divisors. With `twins` alone, the other primes are dim.
- Counts of divisors are colored in bands that double, up to 129 and over. 0 and 1 have a color of their own.
- An outline passes behind primes at every size of cell, and behind every ranked ray's cells if they're under five pixels wide. So does the line to its badge. They may cover any other number. It's at least five pixels wide inside, so with cells smaller than that it may hold its ray's side neighbors, and the ray is the line down its middle. That line begins at n = 0, and may run a few pixels past the chart's edge.
- The poster lists every ranked ray, however tall that makes it, since each outline needs its formula.
- Without `--format` or `--paper`, a name for `--out` that has a dot after its last slash, or anywhere if it has no slash, must end in `.svg` or `.ppm`, in capitals or small letters. Any other is refused as a wrong option, before any sieving. That includes `.wall`, `wall.` and `..`.
- Hexagonal cells under six pixels wide are drawn as staggered rectangles.
- A chart over 4,194,304 pixels wide is refused, since its pixels couldn't be addressed.
- A piece is the poster's width ÷ `--across` pixels wide, rounded up, and spans the paper between its 10 mm margins. It's as many whole pixels tall as fit between the margins at that scale. Pieces start at the poster's top left, and whatever lies past the poster's edge is white, in either theme.
- An SVG sheet's trim marks and label are black, outside the piece, and at least 5 mm from the paper's edge.
- The printed size is the poster's own, and not that of the sheets together. Halves round up.
- Needing more than 99 rows is a wrong option even without `--out`. It's only found after the sieving, since the key and the ranking add to the poster's height.
- A sheet can't be written if its name is taken by a folder, a link, a pipe or a read-only file. A link isn't followed, since no other file may change.
- If a leftover can't be removed, nothing is saved or removed, and the old wall stays whole.
- A leftover can't be removed if it's a folder, a link, a pipe or a read-only file. If there are several, only the first is named.
- Runs that save sheets in the same folder take turns. One that has waited two seconds says so, once, and waits with no limit. A shorter wait is silent.
- If the disk fails again while the old sheets are being put back, those that remain are kept in a hidden folder, and the message names it. If a hidden folder can't be removed, the run says so, and its exit code doesn't change, unless a leftover is still in it.
- If the hidden folder is deleted before the new wall is in place, the run fails, and keeps every old sheet that wasn't in it. If any old sheet or leftover was, the run says that old sheets are lost.
- Leftovers move to the hidden folder with the old sheets, and are deleted once the new ones are saved. If the disk fails just then, the run names the leftover in that folder, prints no ranking and exits with 1, and the new set stays.
- If the sheets are saved but the ranking can't be printed, the run exits with 1, and the new set stays.
- If standard output is one of the sheets, or a leftover that `--clean` removes, the ranking goes to standard error.
- In light, each prime's color has a WCAG contrast of at least 3:1 against every color of a non-prime cell that can appear with it. Lettering has at least 4.5:1 against its paper, cell or badge. An outline has the color of its row in the table, so it's dark too, and is told from the primes by its hue.
