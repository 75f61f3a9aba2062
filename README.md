# siteswap

A library for a Rust juggling animator. It checks siteswap patterns, and finds the fewest throws
that lead from one into another and back. animator/ is a small caller, which keeps saved patterns
and draws routines as text.

A pattern has one throw for each beat: 0 to 9, and then a to z for 10 to 35.

## Try it

    stet release siteswap.stet --lib rust -o dist/rust
    cargo build --release --manifest-path animator/Cargo.toml
    PATH="$PWD/animator/target/release:$PATH"

From the cascade into the shower and back, with nothing above a 5. A `+` marks an extra throw.

    $ animator save @shower 51
    saved 51 as @shower
    $ animator list
    @shower 51
    $ animator routine 3 @shower 5
    A is 3, and B is 51.
    Way in:  throw 4 (leave A before its beat 1, enter B at its beat 1)
    Way out: throw 2 (leave B before its beat 1, enter A at its beat 1)

    pattern A A A + B B B B B B + A A A
    hand    R L R L R L R L R L R L R L
    throw   3 3 3 4 5 1 5 1 5 1 2 3 3 3
    ball 1  3-----4-------1-5---------3-
    ball 2    3-----5---------1-2---3---
    ball 3      3-----1-5---------3-----
    $ animator check 532
    532 can't be juggled
     ^^ the 3 on beat 2 and the 2 on beat 3 would land together
    $ animator routine 3 71 9
    the first pattern uses 3 balls and the second uses 4, and no throw can add a ball or take one away

## Call it from Rust

Add `stet_siteswap = { path = "dist/rust" }` to your dependencies.

```rust
use stet_siteswap::{plan_routine, write_throws, Pattern};

fn main() -> Result<(), Box<dyn std::error::Error>> {
    let routine = plan_routine(&Pattern::parse("3")?, &Pattern::parse("51")?, 5)?;
    assert_eq!(routine.way_in.throws, [4]);
    assert_eq!(routine.way_out.throws, [2]);
    println!("{}", write_throws(&routine.throws()?)?); // 33345151512333
    Ok(())
}
```

`Pattern::parse` fails with a `NotationError`, or an `Unjugglable` that lists the collisions.
`plan_routine` fails with a `NoRoutine`. Each has its details as fields, and prints as a sentence.

Planning takes time in proportion to the two patterns' lengths multiplied together: about 10 ms for
1,000 throws each, a second for 10,000, and nearly three minutes for 100,000.

## What's proved

For patterns of any length:
- A text is read as one throw for each digit or letter, in order, with spaces left out. It's refused
  as notation exactly when it has no throws or has any other character, and then the first of those
  is named. Throws are written as one digit or small letter each, and read back the same. So
  does a `Pattern`'s text, which is what the animator saves.
- Once its throws are read, a pattern is refused exactly when two of them land together, where a 0
  lands on its own beat. Every such group is reported once, and nothing else is. `Pattern.throws`,
  and the `throws` of an `Unjugglable`, are the ones that were typed.
- No two balls in a routine land on the same beat, even if it's repeated, and no throw is above the
  limit.
- No shorter run of throws leads in or out, from any beat of one pattern to any beat of the other.
  A 0 counts as a throw. Patterns that ever have the same upcoming catches get no extra throws.
- Among the shortest, each transition has the earliest exit, then the earliest entry, and then the
  lowest throw on each beat in turn.
- The rest of a routine is the two patterns' own throws, in order. Each stretch lasts a whole round
  at least, and as many beats as its pattern's highest throw, with no more rounds than that takes.
- A routine is refused exactly when the ball counts differ or a pattern is above the limit. Different
  counts come first, and both are given. Otherwise the refusal names the first pattern that's too
  high, and its highest throw. A pattern's ball count is the average of its throws.
- Checking and planning always finish, and never panic, unless memory runs out.

The proofs stop at the values that the Stet functions return. They take what counts as a space from
Stet's own library, and don't cover the sentences that failures print as, or any Rust.

## What's only tested

- The wording of messages, and the fields as a Rust caller gets them.
- The animator's diagrams. The tests read every row of every wrapped block back, compare it with the
  library's routine, and follow each ball from throw to throw.
- Its marks under a pattern that can't be juggled, which are compared with the tests' own count of
  where throws land.
- Its commands, including when they can't print.
- Its saved patterns. On Linux, each write, sync and rename of a save is in turn made to fail, killed
  and interrupted by another save. No test really cuts the power, but they check that a save syncs
  everything that a power cut could undo.

The tests also compare the library with a slow model that moves real balls and tries every throw.
They agree on the exit, the throws and the entry between all patterns of up to four throws with none
above 7, and for 1,200 random pairs of 5 to 12 throws.
