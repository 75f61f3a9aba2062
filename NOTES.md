# Notes

## Open questions
- **May she leave a pattern at any throw?** SPEC.md counts every point where she could enter the new
  pattern, and doesn't say where she leaves the old one. Every such point is counted too, since that
  gives the fewest throws, and two patterns then need none if they meet anywhere.
- **Which siteswap?** Only the plain kind, with one throw on each beat. A multiplex has two balls
  landing on a beat, which SPEC.md rules out, and synchronous patterns aren't mentioned.
- **Does a 0 count as a throw?** It does, as in siteswap, so the shortest transition has the fewest
  beats. From 900 into 3 she gets 1122, though 4002 takes as long and throws only two balls. The tie
  could go to the one that throws the fewest balls.
- **Should "11 1" be refused?** It's read as 111, with one ball, though she may mean b1, and 11 does
  mean eleven as her highest throw. The animator prints what it read. Refusing it would also refuse
  groups such as "441 531".
- **Should `list` carry on past a damaged file?** If a saved file can't be read, `list` names it and
  lists nothing, though the others can still be used. It could list those, and then fail.
- **Do patterns of over 10,000 throws matter?** They're accepted, and can take minutes to plan (see
  README.md). They could be refused, or the search could skip the states that a pattern repeats.

## Rules that must always hold
1. Every routine I'm offered can really be juggled: no two balls land on the same beat.
2. No throw in it is above my limit.
3. There's no shorter way in or out, wherever I leave one pattern and enter the other. Patterns that
   already connect get no extra throws.
4. The routine is my first pattern, my second, and my first again, with only the transitions between.
5. A pattern is only refused if it can't be juggled, and then I'm shown the throws that land together.
6. I always get a routine, unless the ball counts differ or a pattern is above my limit. Then I'm
   told which.
7. Saving a pattern never loses my others.

## Other rules
- Spaces in a pattern are ignored, so "1 1" is two 1s, and eleven is b. Capitals mean the same as
  small letters.
- A 0 is an empty hand. A ball that would land on one is reported as a collision with that 0.
- Collisions are listed in the order of the beats that they land on.
- The library's fields count beats from 0. Messages and the animator count them from 1.
- Among the shortest transitions, the earliest exit wins, and then the earliest entry. Then the first
  throw is as low as it can be, then the second, and so on. The way out is chosen without regard to
  the way in.
- A transition never needs a throw above both patterns' own, so a higher limit changes nothing.
- Different ball counts are reported before a pattern that's too high, and the first pattern before
  the second.
- A routine starts on the first pattern's first throw, and ends with a round of it. Each of its three
  stretches of pattern lasts at least as many beats as that pattern's highest throw, so that every
  ball is thrown, and a whole round at least. It has no more rounds than that takes.
- The animator marks collisions under the whole pattern if it has up to 80 throws. In a longer one,
  each is marked under an excerpt, from its earliest throw to the beat where they land.
- The animator takes the highest throw as a number or as a throw's letter.
- It keeps each saved pattern in a file in saved-patterns/, in the folder where it's run. A name is @
  and then small letters, digits or hyphens. Saving under a name that's in use replaces that pattern,
  and one that can't be juggled isn't saved.
- It only reports a plain "saved" once a power cut can't undo the save, or the system has no way to
  sync the folder. If the sync fails, it says that the pattern is saved but at risk, and exits with 1.
- A save that fails changes no pattern, and removes its draft. One that's killed may leave a hidden
  .draft file, which is never listed and can be deleted when no save is running.
- It exits with 1 when it refuses something or can't print its answer, and with 2 for a command that
  it doesn't know. If its reader stops early, as `head` does, it ends quietly with 0.
