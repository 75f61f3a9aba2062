# Notes

## Open questions
- **May she leave a pattern at any throw?** SPEC.md counts every point where she could enter the new
  pattern, and doesn't say where she leaves the old one. Every such point is counted too, since that
  gives the fewest throws, and two patterns then need none if they meet anywhere.
- **Which siteswap?** Only the plain kind, with one throw on each beat. A multiplex has two balls
  landing on a beat, which SPEC.md rules out, and synchronous patterns aren't mentioned.

## Rules that must always hold
1. Every routine I'm offered can really be juggled: no two balls land on the same beat.
2. No throw in it is above my limit.
3. There's no shorter way in or out, wherever I leave one pattern and enter the other. Patterns that
   already connect get no extra throws.
4. The routine is my first pattern, my second, and my first again, with only the transitions between.
5. A pattern is only refused if it can't be juggled, and then I'm shown the throws that land together.
6. I always get a routine, unless the ball counts differ or a pattern is above my limit. Then I'm
   told which.
7. Saving a pattern never loses my others.
