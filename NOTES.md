# Notes

## Rules that must always hold
1. Every routine I'm offered can really be juggled: no two balls land on the same beat.
2. No throw in it is above my limit.
3. There's no shorter way in or out, wherever I leave one pattern and enter the other. Patterns that
   already connect get no extra throws.
4. The routine is my first pattern, my second, and my first again, with only the transitions
   between.
5. A pattern is only refused if it can't be juggled, and then I'm shown the throws that land
   together.
6. I always get a routine, unless the ball counts differ or a pattern is above my limit. Then I'm
   told which. The animator also refuses a limit that isn't 0 to 35, here and in an act.
7. Saving a pattern never loses my others, or changes a saved file's permissions.
8. Every act can really be juggled from start to end, with no two balls landing on one beat and no
   throw above my limit. That includes its finish.
9. Up to any finish, an act is my patterns in my order, each for at least the rounds I asked, with
   only shortest transitions between them, and no such act has fewer beats.
10. I always get an act, unless it has too few or too many parts, a count is bad, a pattern can't be
    read or juggled, the ball counts differ, a pattern is above my limit or the finish is bad. Then
    I'm told which.
11. An act with a finish ends with the very throw that I asked for.
12. Asking for a finish changes no throw before it.
13. A saved file that's cut short, or has a second line of throws, is never taken for another
    pattern.
14. The animator exits with 1 whenever an open output won't take its answer, unless the reader
    stopped early.

## Other rules

### Routines and acts
- A routine or an act starts on its first pattern's first throw, with the right hand, and with the
  balls in the air as they'd be for that pattern. Up to any finish, it ends with a round of its last
  pattern. An act may use a pattern again, but doesn't return to A, so it may not be repeatable.
- Each pattern is thrown for a minimum from its entry, and then only until its exit next comes up. A
  count sets that minimum in rounds, even if some ball isn't thrown in them. Otherwise it's a whole
  round, or as many beats as the pattern's highest throw if that's more, so every ball is thrown.
- Ties go to the earliest exit, then the earliest entry, and then the lowest throw on each beat in
  turn. A routine's two transitions are chosen separately. Among the acts with the fewest beats, the
  first transition's ties are settled first, then the second's, and so on.
- A 0 counts as a throw, in a transition's length and in its ties. So 900 into 3 gets 1122, though
  4002 is as long and throws only two balls.
- A transition never needs a throw above both patterns' own, so a higher limit changes nothing.

### Which refusal I get
I'm given the first reason that's true, about the first pattern or part that it's true of. Different
ball counts are both given, and a pattern that's above my limit is named with its highest throw.
- For a routine, the order is a bad pattern, a limit that can't be read or isn't 0 to 35, different
  ball counts, and a pattern above the limit. For `save`, a bad pattern comes before a bad name.
- For an act, it's a limit that can't be read or isn't 0 to 35, too few or too many parts, a part
  with a bad pattern or count, a ball count that differs from A's, and a part above the limit.
- After those, a finish is refused if it's missing or can't be read, if it isn't 1 to 35, if it's
  above the limit, if the hand is empty, or if another ball is due when it would land. The hand is
  empty when the last pattern, as written, starts with a 0, so 045 can't have a finish and 450 can.
  The other ball may not have been thrown yet, as in `act 5 5:1 5:1 --finish 1`.

### Arguments
- A limit or a finish may have a sign. One that's out of range, however long, gets the same reason
  as 36. A count is digits alone, so `3:02` is two rounds and `3:+2` is refused.
- A `--finish` that comes last with no throw isn't a part. Before the last two arguments, it's
  refused as a bad part.
- A command that the animator doesn't know, or `act` with nothing after it, prints the usage and
  exits with 2. Any other refusal exits with 1.

### What's printed
- Collisions are listed in the order of the beats that they land on. They're marked under the whole
  pattern if it has up to 80 throws. In a longer one, each is marked under an excerpt, from its
  earliest throw to the beat where they land.
- A ball that's never thrown has no row in the diagram.
- If my reader stops early, as `head` does, or the output is closed altogether, as by `>&-`, the
  animator ends quietly with 0. With nothing saved, `list` does so whatever its output is.
- `list` shows each pattern as it's written in its file. It gives each file that I can't use one
  line with the reason, and exits with 1, even if its reader stopped early.

### Saved files
- A saved file has to end with a line feed. Before that, a lone carriage return or any other Unicode
  line break also starts a new line. A line of nothing but spaces or tabs is blank. A name in a file
  isn't followed.
- Saving over a file keeps its mode, and its owner and group where the system lets me set them. An
  access control list isn't copied. A link is replaced by a file with its target's permissions, and
  a new name gets the usual ones.
- A save only reports a plain "saved" once a power cut can't undo it, or the system has no way to
  sync the folder. If the sync fails, it says that the pattern is saved but at risk, and exits with
  1. The pattern also stays saved if the report can't be printed.
- A save that fails changes no pattern, and removes its draft. One that's killed may leave a hidden
  .draft file, which is never listed and can be deleted when no save is running.
