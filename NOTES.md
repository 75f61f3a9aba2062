# Notes

## Rules that must always hold
1. Every routine I'm offered can really be juggled: no two balls land on the same beat.
2. No throw in it is above my limit.
3. There's no shorter way in or out, wherever I leave one pattern and enter the other. Patterns that
   already connect get no extra throws.
4. The routine is my first pattern, my second, and my first again, with only the transitions
   between.
5. A pattern is only refused if it can't be juggled, and then I'm shown the throws that land
   together.
6. I always get a routine, unless the ball counts differ or a pattern is above my limit. Then I'm
   told which. The animator also refuses a limit that isn't 0 to 35, here and in an act.
7. Saving a pattern never loses my others, or changes a saved file's permissions.
8. Every act can really be juggled from start to end, with no two balls landing on one beat and no
   throw above my limit. That includes its finish.
9. Up to any finish, an act is my patterns in my order, each for at least the rounds I asked, with
   only shortest transitions between them, and no such act has fewer beats.
10. I always get an act, unless it has too few or too many parts, a count is bad, a pattern can't be
    read or juggled, the ball counts differ, a pattern is above my limit or the finish is bad. Then
    I'm told which.
11. An act with a finish ends with the very throw that I asked for.
12. Asking for a finish changes no throw before it.
13. A saved file that's cut short, or has a second line of throws, is never taken for another
    pattern.
14. The animator exits with 1 whenever an open output won't take its answer, unless the reader
    stopped early.

## Other rules
- Only plain siteswap is read, with one throw on each beat: no multiplex or synchronous patterns.
- Spaces in a pattern are ignored, so "11 1" is 111, and eleven is b. Capitals mean the same as
  small letters.
- A pattern of any length is accepted, however slow it is to plan.
- A 0 is an empty hand. A ball that would land on one is reported as a collision with that 0.
- A 0 counts as a throw, in a transition's length and in its ties. So 900 into 3 gets 1122, though
  4002 is as long and throws only two balls.
- She may leave a pattern at any beat, just as she may enter one at any.
- Collisions are listed in the order of the beats that they land on.
- The library's fields count beats from 0. Messages and the animator count them from 1.
- Among a routine's shortest transitions, the earliest exit wins, and then the earliest entry. Then
  the first throw is as low as it can be, then the second, and so on. The way out is chosen without
  regard to the way in.
- A transition never needs a throw above both patterns' own, so a higher limit changes nothing.
- Different ball counts are reported before a pattern that's too high, and the first pattern before
  the second.
- A routine starts on the first pattern's first throw, and ends with a round of it. Each of its
  three stretches of pattern lasts at least as many beats as that pattern's highest throw, so that
  every ball is thrown, and a whole round at least. It has no more rounds than that takes.
- An act has 2 to 26 parts, lettered A to Z by position. Each is a pattern, which may be one that's
  been used already, and may have a count of 1 to 999 rounds. A round is the pattern as written.
- An act starts on A's first throw, and ends with the last throw of a round of its last part, or
  with a finish on the beat after that. It doesn't return to A, so it may not be repeatable.
- A part lasts at least its rounds' worth of beats, counted from its entry, and then only until its
  exit next comes up. The count is used even if some ball isn't thrown in it. Without a count, a
  part has the same minimum as a stretch of a routine.
- An act's transitions are as short as a routine's, and are chosen together so that it has the
  fewest beats. Remaining ties go to the first transition's earliest exit, then its earliest entry,
  then its lowest throws in turn, then likewise the second transition, and so on.
- The animator refuses a routine's highest throw after a bad pattern, and before the ball counts.
- An act is refused for the first of these that's true: the animator can't read the highest throw,
  or it isn't 0 to 35; there are too few or too many parts; a part has a bad pattern or count; a
  part's ball count differs from A's; a part is above the limit. The first such part is named, with
  both ball counts or its highest throw.
- If none of those is true, a finish is refused for the first of these that is: it's missing or
  can't be read; it isn't 1 to 35; it's above the limit; the hand is empty on its beat, because the
  last pattern starts with a 0; another ball is due on the beat where it would land.
- A finish is held to my limit, so `act 5 3 3 --finish 7` is refused.
- A finish can't land on the beat of a ball that hasn't been thrown yet, as in
  `act 5 5:1 5:1 --finish 1`. An act starts with the balls in the air as they'd be for its first
  pattern, and its transitions keep clear of those too.
- A finish is refused if the last pattern, as written, starts with a 0. So an act that ends with 045
  can't have one, though one that ends with 450 can.
- `--finish THROW` are an act's last two arguments, and aren't parts. Nor is a `--finish` that comes
  last with no throw. Anywhere else it's refused as a bad part.
- The animator takes a count after a colon, in digits alone, so `3:02` is two rounds and `3:+2` is
  refused. `animator act` with nothing after it prints the usage, and exits with 2.
- An act's cue sheet starts on the right hand. In its diagram, a ball that's never thrown has no
  row.
- A finish has a line just before the cue sheet's total, with its throw, its beat and hand, and the
  beat and hand that catch it. The total and the diagram end with the beat on which it's thrown,
  which is marked `!`.
- The animator marks collisions under the whole pattern if it has up to 80 throws. In a longer one,
  each is marked under an excerpt, from its earliest throw to the beat where they land.
- The animator takes the highest throw, and a finish, as a number or as a throw's letter. The number
  may have a sign. One that's out of range, however long, gets the same reason as 36.
- It keeps each saved pattern in a file in saved-patterns/, in the folder where it's run. A name is
  @ and then small letters, digits or hyphens. Saving under a name that's in use replaces that
  pattern, and one that can't be juggled isn't saved.
- Saving over a file keeps its mode, and its owner and group where the system lets me set them. An
  access control list isn't copied. A link is replaced by a file with its target's permissions.
- A saved file has to end with a line feed. Before that, a lone carriage return or any other Unicode
  line break also starts a new line. A line of nothing but spaces or tabs is blank.
- `list` shows each pattern as it's written in its file, and gives each file that it can't use one
  line on standard error, with the reason. It does so, and exits with 1, even if its reader stopped
  early.
- It only reports a plain "saved" once a power cut can't undo the save, or the system has no way to
  sync the folder. If the sync fails, it says that the pattern is saved but at risk, and exits with
  1.
- A save that fails changes no pattern, and removes its draft. One that's killed may leave a hidden
  .draft file, which is never listed and can be deleted when no save is running.
- It exits with 1 when it refuses something or can't print its answer, and with 2 for a command that
  it doesn't know. If its reader stops early, as `head` does, it ends quietly with 0.
- An output that's closed altogether, as by `>&-`, counts as thrown away, and isn't a failure.
- With nothing saved, `list` has nothing to print, and exits with 0 whatever its output is.
- A pattern stays saved even if `save` can't print that it is.
