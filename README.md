# siteswap

A library for a Rust juggling animator. It checks siteswap patterns, and finds the fewest throws
that lead from one into another and back, or through a whole act. animator/ is a small caller, which
keeps saved patterns and draws routines and acts as text.

A pattern has one throw for each beat: 0 to 9, and then a to z for 10 to 35. **Eleven is b.** Spaces
are ignored, so "11 1" is 111, with one ball, and the six-ball shower is b1.

## Try it

    stet release siteswap.stet --lib rust -o dist/rust
    cargo build --release --manifest-path animator/Cargo.toml
    PATH="$PWD/animator/target/release:$PATH"

From the cascade into the shower and back, with nothing above a 5. A `+` marks an extra throw.

    $ animator save @shower 51
    saved 51 as @shower
    $ animator list
    @shower 51
    $ animator routine 3 @shower 5
    A is 3, and B is 51.
    Way in:  throw 4 (leave A before its beat 1, enter B at its beat 1)
    Way out: throw 2 (leave B before its beat 1, enter A at its beat 1)

    pattern A A A + B B B B B B + A A A
    hand    R L R L R L R L R L R L R L
    throw   3 3 3 4 5 1 5 1 5 1 2 3 3 3
    ball 1  3-----4-------1-5---------3-
    ball 2    3-----5---------1-2---3---
    ball 3      3-----1-5---------3-----
    $ animator check 532
    532 can't be juggled
     ^^ the 3 on beat 2 and the 2 on beat 3 would land together
    $ animator routine 3 71 9
    the first pattern uses 3 balls and the second uses 4, and no throw can add a ball or take one
    away

An act has the highest throw first, and then 2 to 26 parts. Each is a pattern or a saved name, and
may end with a colon and 1 to 999 rounds. Without a count, it lasts a whole round at least, and long
enough to throw every ball. The transitions are chosen together, so that the act has the fewest
beats.

    $ animator act 5 3:4 @shower:3 3:4
    A: 3 for 4 beats, from beat 1 (R)
    A to B: throw 4 (leave A before its beat 1, enter B at its beat 1)
    B: 51 for 6 beats, from beat 6 (L)
    B to C: throw 2 (leave B before its beat 1, enter C at its beat 1)
    C: 3 for 4 beats, from beat 13 (R)
    16 beats in all

    pattern A A A A + B B B B B B + C C C C
    hand    R L R L R L R L R L R L R L R L
    throw   3 3 3 3 4 5 1 5 1 5 1 2 3 3 3 3
    ball 1  3-----3-----1-5---------3-----3-
    ball 2    3-----4-------1-5---------3---
    ball 3      3-----5---------1-2---3-----
    $ animator act 5 3 900 612
    part B has a throw of 9, which is above your limit of 5

In an act or a routine, your highest throw is 0 to 35, as a number or a letter. So if you forget it,
an act is usually refused. **But a first pattern such as `5`, `b` or `31` still looks like a highest
throw,** and is taken for one: `animator act 5 3 51` has just two parts.

    $ animator act 531 3 51
    the highest throw can be 0 to 35, and not 531: it comes before the parts

To end an act by sending one ball up, make `--finish THROW` the last two arguments. That's one more
throw of 1 to 35, as a number or a letter, marked `!`. The act before it never changes, so a finish
is refused if it's above your highest throw, would land with another ball, or falls on an empty hand
because the last pattern starts with a 0.

    $ animator act 8 4:1 71:1 --finish 8
    A: 4 for 1 beat, from beat 1 (R)
    A to B: throw 56 (leave A before its beat 1, enter B at its beat 1)
    B: 71 for 2 beats, from beat 4 (L)
    Finish: throw 8 on beat 6 (L), caught on beat 14 (L)
    6 beats in all

    pattern A + + B B !
    hand    R L R L R L
    throw   4 5 6 7 1 8
    ball 1  4-------1-8-
    ball 2    5---------
    ball 3      6-------
    ball 4        7-----
    $ animator act 8 4:1 71:1 --finish 5
    the finish on beat 6 would land on beat 11, when another ball is due

## Saved patterns

Each is a file in saved-patterns/, such as saved-patterns/@shower, and you can edit it by hand. **It
has to end with a line break, and have exactly one line that isn't blank.** Windows line ends are
fine. Any other file is damaged: a command that reads it names it, and exits with 1. Saving over it
mends it. A file that you save over keeps its permissions, and a new name gets the usual ones.

`list` prints only the patterns that you can use, in order. Then it names each other file on
standard error, and exits with 1 if there were any.

## Call it from Rust

Add `stet_siteswap = { path = "dist/rust" }` to your dependencies.

```rust
use stet_siteswap::{plan_act, plan_finished_act, plan_routine, write_throws, Part, Pattern};

fn main() -> Result<(), Box<dyn std::error::Error>> {
    let routine = plan_routine(&Pattern::parse("3")?, &Pattern::parse("51")?, 5)?;
    assert_eq!(routine.way_in.throws, [4]);
    assert_eq!(routine.way_out.throws, [2]);
    println!("{}", write_throws(&routine.throws()?)?); // 33345151512333

    let fountain = Part::new(&Pattern::parse("4")?, Some(2))?;
    let shower = Part::new(&Pattern::parse("71")?, None)?;
    let act = plan_act(&[&fountain, &shower], 7)?;
    assert_eq!(act.stretches[0], [4, 4]);
    assert_eq!(act.transitions[0].throws, [5, 6]);
    println!("{}", write_throws(&act.throws()?)?); // 445671717171

    let finished = plan_finished_act(&[&fountain, &shower], 7, 6)?;
    assert_eq!((&finished.act, finished.finish), (&act, 6));
    println!("{}", write_throws(&finished.throws()?)?); // 4456717171716
    Ok(())
}
```

`Pattern::parse` fails with a `NotationError`, or an `Unjugglable` that lists the collisions.
`plan_routine` fails with a `NoRoutine`, `Part::new` with a `BadRounds` and `plan_act` with a
`NoAct`. `plan_finished_act` takes the limit and then the finish, and fails with a `NoAct` or a
`BadFinish`. Each has its details as fields, and prints as a sentence. To name parts as you read
them, ask `check_part_count` first, and then `part_letter`. The library takes any limit.

Planning takes time in proportion to the two patterns' lengths multiplied together: about 10 ms for
1,000 throws each, a second for 10,000, and nearly three minutes for 100,000. An act takes about
that for each transition: 26 patterns take about 10 ms at 100 throws each, and half a minute at
10,000. The animator needs about 7 bytes of memory for each beat of an act.

## What's proved

For patterns of any length:
- A text is read as one throw for each digit or letter, in order, with spaces left out. It's refused
  as notation exactly when it has no throws or has any other character. The refusal names the first
  such character.
- Throws are written as one digit or small letter each, and read back the same. That includes a
  `Pattern`'s text, which is what the animator saves.
- Once its throws are read, a pattern is refused exactly when two of them land together, where a 0
  lands on its own beat. Every such group is reported once, and nothing else is. `Pattern.throws`,
  and the `throws` of an `Unjugglable`, are the ones that were typed.
- No two balls in a routine land on the same beat, even if it's repeated, and no throw is above the
  limit.
- No shorter run of throws leads in or out, from any beat of one pattern to any beat of the other.
  A 0 counts as a throw. Patterns that ever have the same upcoming catches get no extra throws.
- Among the shortest, each transition of a routine has the earliest exit, then the earliest entry,
  and then the lowest throw on each beat in turn.
- The rest of a routine is the two patterns' own throws, in order. Each stretch lasts a whole round
  at least, and as many beats as its pattern's highest throw, with no more rounds than that takes.
- A routine is refused exactly when the ball counts differ or a pattern is above the limit.
  Different counts come first, and both are given. Otherwise the refusal names the first pattern
  that's too high, and its highest throw. A pattern's ball count is the average of its throws.
- An act can be juggled from start to end, with the balls in the air as they'd be for its first
  pattern. No two land on the same beat, and no throw is above the limit.
- An act is its parts' own throws in order, with only shortest transitions between them. It starts
  on the first part's first throw, and ends with the last throw of a round of the last part.
- Each part lasts its rounds' worth of beats, and then only until its exit comes up. Without a
  count, it has the same minimum as a stretch of a routine.
- No such act has fewer beats. Among those with as few, the first transition has the earliest exit,
  then the earliest entry, then the lowest throws in turn, and then likewise the second, and so on.
- A count is refused exactly when it isn't 1 to 999. An act is refused exactly when it doesn't have
  2 to 26 parts, a part's ball count differs from the first's, or a part is above the limit, in that
  order. The refusal gives the number of parts, or the first such part with both ball counts or its
  highest throw.
- An act with a finish is the very act that's planned without it, and then the throw that was asked
  for. It too can be juggled, with no two balls landing on one beat and no throw above the limit.
- Any refusal of the act itself comes first, unchanged. After that, a finish is refused exactly when
  one of these is true, and the refusal is for the first:
  1. It isn't 1 to 35. The refusal gives the throw.
  2. It's above the limit. The refusal gives the throw and the limit.
  3. The hand is empty, because the last pattern starts with a 0. The refusal gives the beat.
  4. Another ball is due when it would land. The refusal gives the beats of the throw and the
     landing. In a very short act, that ball may be one that counts as in the air from the start,
     and hasn't been thrown yet.
- Checking and planning always finish, and never panic, unless memory runs out.

The proofs stop at the values that the Stet functions return. They take what counts as a space from
Stet's own library, and don't cover the sentences that failures print as, or any Rust.

## What's only tested

- The wording of messages, the parts' letters, and the fields as a Rust caller gets them.
- That 26 patterns of 100 throws are planned in under a second.
- The animator's diagrams and cue sheets. The tests read every row of every wrapped block back,
  compare it with the library's routine or act, and follow each ball from throw to throw. That
  includes a finish, and the beat and hand that catch it.
- How it reads the highest throw and an act's parts, counts and finish, and names the one that it
  can't use.
- Its marks under a pattern that can't be juggled, which are compared with the tests' own count of
  where throws land.
- Its commands, including when they can't print because the output is full, is open only for reading
  or reaches the limit on a file's size.
- Its saved patterns. On Linux, each write, sync and rename of a save is in turn made to fail,
  killed and interrupted by another save. No test really cuts the power, but they check that a save
  syncs everything that a power cut could undo.
- That a save keeps a file's permissions, and that a private pattern's draft is private too.
- That it refuses a damaged file. The tests cut files at every byte, and mix blank lines with lines
  of throws. They also check that `list` shows just the names that `check` takes.

The tests also compare the library with a slow model that moves real balls and tries every throw.
They agree on the exit, the throws and the entry between all patterns of up to four throws with none
above 7, and for 1,200 random pairs of 5 to 12 throws. The model also juggles every act that
shortest transitions can make. They agree on the best for any three patterns of up to three throws
with none above 5, and for 1,000 random acts of 2 to 6 parts. For 300 more, they agree on
which finishes can be thrown.
