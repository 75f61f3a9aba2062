# siteswap

How does a juggler get from one pattern into another without stopping? This library checks juggling
patterns, and finds the fewest extra throws that lead from one into another and back, or through a
whole act. It's written in Stet for a program in Rust to call. The animator, in animator/, is such a
program. It's a command that keeps your saved patterns, and draws routines and acts as text.

## How to write a pattern

Patterns are written in siteswap. The hands take turns, with one throw on each beat, and **a throw's
number says how many beats later that ball is thrown again.** So a higher number is a higher throw.
A 0 is a beat with an empty hand, on which no ball may land. A **round** is the pattern thrown once
as it's written, and the pattern repeats round after round. For example, `3` is the three-ball
cascade, and `51` is the three-ball shower, whose round has two beats.

Each throw is one character: 0 to 9, and then a to z, or A to Z, for 10 to 35. **Eleven is b.**
Spaces are ignored, so "11 1" is 111, with one ball, and the six-ball shower is b1. Multiplex and
synchronous patterns aren't supported.

## Try it

The animator needs a Unix system, such as Linux. To build it you need Stet, Rust and a C compiler.
Run these lines in this folder:

    stet release siteswap.stet --lib rust -o dist/rust
    cargo build --release --manifest-path animator/Cargo.toml
    PATH="$PWD/animator/target/release:$PATH"

A **routine** goes from one pattern into another and back. Give the two patterns, and then your
limit, which is the highest throw that you can manage. This one goes from the cascade into the
shower and back, with nothing above a 5:

    $ animator routine 3 51 5
    A is 3, and B is 51.
    Way in:  throw 4 (leave A before its beat 1, enter B at its beat 1)
    Way out: throw 2 (leave B before its beat 1, enter A at its beat 1)

    pattern A A A + B B B B B B + A A A
    hand    R L R L R L R L R L R L R L
    throw   3 3 3 4 5 1 5 1 5 1 2 3 3 3
    ball 1  3-----4-------1-5---------3-
    ball 2    3-----5---------1-2---3---
    ball 3      3-----1-5---------3-----

The diagram has a column for each beat, and a row that follows each ball. A `+` marks an extra
throw, and the extra throws between two patterns are a **transition**.

If something can't be juggled, the animator says why:

    $ animator check 532
    532 can't be juggled
     ^^ the 3 on beat 2 and the 2 on beat 3 would land together
    $ animator routine 3 71 9
    the first pattern uses 3 balls and the second uses 4, and no throw can add a ball or take one away

### Acts

An **act** goes through 2 to 26 **parts**, which are lettered A to Z. Give your limit first, and
then the parts. Each is a pattern, and may end with a colon and a count of 1 to 999 rounds. The
transitions are chosen together, so that the act has the fewest beats.

    $ animator act 5 3:4 51:3 3:4
    A: 3 for 4 beats, from beat 1 (R)
    A to B: throw 4 (leave A before its beat 1, enter B at its beat 1)
    B: 51 for 6 beats, from beat 6 (L)
    B to C: throw 2 (leave B before its beat 1, enter C at its beat 1)
    C: 3 for 4 beats, from beat 13 (R)
    16 beats in all

    pattern A A A A + B B B B B B + C C C C
    hand    R L R L R L R L R L R L R L R L
    throw   3 3 3 3 4 5 1 5 1 5 1 2 3 3 3 3
    ball 1  3-----3-----1-5---------3-----3-
    ball 2    3-----4-------1-5---------3---
    ball 3      3-----5---------1-2---3-----

In an act or a routine, your limit is 0 to 35, as a number or a letter. So if you forget it, an act
is usually refused. **But a first pattern such as `5`, `b` or `31` still looks like a limit,** and
is taken for one: `animator act 5 3 51` has just two parts.

To end an act by sending one ball up, make `--finish THROW` the last two arguments. The **finish**
is one more throw of 1 to 35, as a number or a letter, and is marked `!`. The act before it never
changes, so a finish is refused if it can't be thrown there, or is above your limit.

    $ animator act 8 4:1 71:1 --finish 8
    A: 4 for 1 beat, from beat 1 (R)
    A to B: throw 56 (leave A before its beat 1, enter B at its beat 1)
    B: 71 for 2 beats, from beat 4 (L)
    Finish: throw 8 on beat 6 (L), caught on beat 14 (L)
    6 beats in all

    pattern A + + B B !
    hand    R L R L R L
    throw   4 5 6 7 1 8
    ball 1  4-------1-8-
    ball 2    5---------
    ball 3      6-------
    ball 4        7-----
    $ animator act 8 4:1 71:1 --finish 5
    the finish on beat 6 would land on beat 11, when another ball is due

### Saved patterns

Save a pattern under a name, and you can use the name wherever you'd type the pattern. A name is @
and then small letters, digits or hyphens. Saving under a name that's in use replaces that pattern,
and a pattern that can't be juggled isn't saved.

    $ animator save @shower 51
    saved 51 as @shower
    $ animator check @shower
    51: 3 balls, highest throw 5
    $ animator list
    @shower 51

Each pattern is a file such as saved-patterns/@shower, in the folder where you run the animator, and
you can edit it by hand. **It has to end with a line break, and have exactly one line that isn't
blank.** Windows line ends are fine. Any other file is damaged, so a command that reads it names it
and exits with 1. Saving over it mends it.

`list` prints the patterns that you can use, in order of their names. Then it names each other file
on standard error, and exits with 1 if there were any.

## Call it from Rust

Add `stet_siteswap = { path = "dist/rust" }` to your dependencies.

```rust
use stet_siteswap::{plan_act, plan_finished_act, plan_routine, write_throws, Part, Pattern};

fn main() -> Result<(), Box<dyn std::error::Error>> {
    let routine = plan_routine(&Pattern::parse("3")?, &Pattern::parse("51")?, 5)?;
    assert_eq!(routine.way_in.throws, [4]);
    assert_eq!(routine.way_out.throws, [2]);
    println!("{}", write_throws(&routine.throws()?)?); // 33345151512333

    let fountain = Part::new(&Pattern::parse("4")?, Some(2))?;
    let shower = Part::new(&Pattern::parse("71")?, None)?;
    let act = plan_act(&[&fountain, &shower], 7)?;
    assert_eq!(act.stretches[0], [4, 4]);
    assert_eq!(act.transitions[0].throws, [5, 6]);
    println!("{}", write_throws(&act.throws()?)?); // 445671717171

    let finished = plan_finished_act(&[&fountain, &shower], 7, 6)?;
    assert_eq!((&finished.act, finished.finish), (&act, 6));
    println!("{}", write_throws(&finished.throws()?)?); // 4456717171716
    Ok(())
}
```

`Pattern::parse` fails with a `NotationError`, or an `Unjugglable` that lists the collisions.
`plan_routine` fails with a `NoRoutine`, `Part::new` with a `BadRounds` and `plan_act` with a
`NoAct`. `plan_finished_act` takes the limit and then the finish, and fails with a `NoAct` or a
`BadFinish`. Each has its details as fields, and prints as a sentence. The fields count beats from
0, while the sentences and the animator count them from 1. The library takes any limit.

A few more calls help a program that reads what a juggler types. To name parts as you read them, ask
`check_part_count` first, and then `part_letter`. `check_act` gives an act's refusal without
planning it, and `finish_out_of_range` words the refusal of a finish that's too long for an `i64`.

A pattern may have any length. Planning takes time in proportion to the two patterns' lengths
multiplied together. That's about 10 ms for 1,000 throws each, a second for 10,000, and nearly three
minutes for 100,000. An act takes about that for each transition, so 26 patterns take about 10 ms at
100 throws each, and half a minute at 10,000. The animator needs about 7 bytes of memory for each
beat of an act.

## What's proved

These are the library's main promises, and they're proved for patterns of any length:

1. **Every routine and act can be juggled,** finish and all. No two balls land on the same beat,
   even if a routine is repeated, and no throw is above your limit.
2. **Every transition is the shortest there is,** from any beat of one pattern to any beat of the
   other. Patterns that already connect get no extra throws.
3. **Everything else is what you asked for.** It's your patterns' own throws, in order and for at
   least the rounds that you gave, and then any finish that you chose.
4. **An act has the fewest beats** of any that gives each part its rounds and has only shortest
   transitions. Asking for a finish changes no throw before it.
5. **The library refuses something only for a true reason,** and gives the right details. For a
   pattern that can't be juggled, it gives each group of throws that land together, once, and
   nothing else.
6. **Checking and planning always finish, and never panic,** unless memory runs out.

Some finer rules are proved too, as NOTES.md words them: how long each pattern is thrown for, how
ties are broken, and which of the library's refusals comes first.

The notation is also proved. A text is read as just the throws that were typed. It's refused as
notation only if it has no throws or has a stray character, and the first of those is named. Written
throws read back the same, including the text that the animator saves. A pattern's ball count is the
average of its throws.

The proofs stop at the values that the Stet functions return, and they take what counts as a space
from Stet's own library.

## What's only tested

**Nothing in the animator is proved,** since it's written in Rust. Its tests cover these things:

- They read its diagrams, cue sheets and collision marks back, and compare them with their own
  working. They follow each ball from throw to throw.
- They check how it reads its arguments, and what it does when its output won't take the answer.
- They make each write, sync and rename of a save fail, kill the save there, and interrupt it with
  another save. That's on Linux only. No test really cuts the power, but they check that a save
  syncs everything that a power cut could undo, and that it keeps a file's permissions.
- They cut saved files at every byte and mix up their lines, and check that `list` shows just the
  names that `check` takes.

In the library, the wording of messages, the parts' letters and the fields as a Rust caller gets
them are only tested. So is its speed: 26 patterns of 100 throws are planned in under a second.

As a check on the claims themselves, the tests compare the library with a slow model that moves real
balls and tries every throw. The two agree on the transitions between all small patterns and 1,200
random pairs. They agree on the best act for any three small patterns and for 1,000 random acts, and
on which finishes can be thrown after 300 more.

## Working on it

`stet prove` checks the claims, and `stet test --scripts` runs the library's tests and the
animator's. NOTES.md has the rules that a change has to keep.

| Where | What's there |
|-|-|
| siteswap.stet | The file to build, which names the modules that Rust calls |
| notation.stet, collisions.stet, catches.stet, pattern.stet | Reading and checking a pattern |
| transition.stet, routine.stet | The shortest transition, and a routine |
| act.stet, choices.stet, finish.stet | An act, the choice of its transitions, and its finish |
| proofs/ | The lemmas behind those files' claims |
| model.tests, inputs.tests | The slow model, and the inputs that the library's tests share |
| animator/src/, animator/tests/ | The animator, and its tests with a file for each subject |
