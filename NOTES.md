# Notes

## Open questions
- **What is "unusually rich"?** The spec doesn't say. Here it's a ray's primes divided by the primes that numbers of the same sizes have on average. A plain share of primes would favor whichever rays have the smallest numbers. Both let a short, lucky ray win: with `--start 41 --min-length 3`, the best has 3 primes in 4 cells. The alternative is to rank by how unlikely the count is, which there puts the two halves of Euler's diagonal first, and on the default chart keeps four of the top five.
- **What is a "straight ray"?** Here it's a line of touching cells that runs outward to the chart's edge, from as far in as one rising quadratic with the layout's own n² term holds: 4n² in the square spiral, 3n² in the hexagonal one and n² in the triangle. Any three numbers fit some quadratic, so a line with another term, such as 9, 11, 29 in the square spiral (8n² - 6n + 9), isn't a ray. A line through the center is two rays, and neither a stretch in the middle of a ray nor a line of knight's moves is ranked. In a square spiral of a million numbers, no line to the edge with another n² term is over three cells long, so little is lost by that. Stretches would matter: with `--start 41`, one has 37 primes in 40 cells, but its whole ray comes third.
- **May an outline hold cells that aren't on its ray?** Here it's at least five pixels wide inside, so at a pixel a cell it also holds the ray's neighbors, which the formula doesn't give. The alternative is an outline that hugs the ray, but on the default chart that looks like a solid line, and the streak inside can't be made out.
- **Should a name such as `wall.png` be refused?** Here any name that doesn't end in `.ppm` gets an SVG, unless `--format` is given. The alternative is to refuse an ending other than `.svg` or `.ppm`.
- **Should the poster list every ranked ray?** Here it does, so `--top 1000000 --min-length 3` makes it 148,000 pixels tall, which takes 4 GB as a PPM. The alternative is to list the first few, and only print the rest.

## Rules that must always hold
1. Every number in the range has exactly one cell, and no two share one.
2. Primality is never guessed: a number is called prime exactly when it is.
3. Each printed formula gives every number on its marked ray.
4. A ray that's shorter than the chosen minimum is never ranked.
5. No ray is left out of the ranking for a poorer one.
6. A cell's color tells the truth about its number, and no outline hides a prime.

## Other rules
- Spirals run counterclockwise from the center. The triangle's rows have 1, 3, 5 and so on numbers, from left to right. The count is kept exactly, so the last ring or row may be partly filled.
- A ray with no more primes than usual isn't ranked, so there may be fewer than `--top`.
- Richness is compared to a millionth. In a tie, the ray that starts at the smaller number comes first, and of two that start together, the one that ends at the smaller number.
- In working out the usual count of primes, 0 and 1 add nothing, and 2 adds one.
- A prime is a twin even if its partner is just outside the range.
- When colorings are combined, twins win over primes, and primes over divisors. With `twins` alone, the other primes are dim.
- Counts of divisors are colored in bands that double, up to 129 and over. 0 and 1 have a color of their own.
- An outline passes behind primes at every size of cell, and may cover numbers that aren't prime. It's at least five pixels wide inside, so with cells smaller than that, the ray is the line down its middle. That line begins at n = 0, and may run a few pixels past the chart's edge.
- Hexagonal cells under six pixels wide are drawn as staggered rectangles.
- A chart over 4,194,304 pixels wide is refused, since its pixels couldn't be addressed.
