//! Plans routines with the built animator, as a juggler would.

mod common;

use common::{planned, printed, refused, row, run, run_args, Folder};

#[test]
fn draws_a_routine() {
    let expected = "\
A is 3, and B is 51.
Way in:  throw 4 (leave A before its beat 1, enter B at its beat 1)
Way out: throw 2 (leave B before its beat 1, enter A at its beat 1)

pattern A A A + B B B B B B + A A A
hand    R L R L R L R L R L R L R L
throw   3 3 3 4 5 1 5 1 5 1 2 3 3 3
ball 1  3-----4-------1-5---------3-
ball 2    3-----5---------1-2---3---
ball 3      3-----1-5---------3-----
";
    assert_eq!(run("routine 3 51 5"), printed(expected));
}

#[test]
fn draws_patterns_that_connect_and_an_empty_hand() {
    let expected = "\
A is 2, and B is 303.
Way in:  no extra throws (leave A before its beat 1, enter B at its beat 3)
Way out: no extra throws (leave B before its beat 3, enter A at its beat 1)

pattern A A B B B A A
hand    R L R L R L R
throw   2 2 3 3 0 2 2
ball 1  2---3-----2---
ball 2    2---3-----2-
";
    assert_eq!(run("routine 2 303 3"), printed(expected));
}

#[test]
fn the_way_out_can_be_longer_than_the_way_in() {
    let (heading, throws) = planned("routine 3 900 9");
    let expected = "\
A is 3, and B is 900.
Way in:  throw 57 (leave A before its beat 1, enter B at its beat 1)
Way out: throw 1122 (leave B before its beat 1, enter A at its beat 1)";
    assert_eq!(heading, expected);
    assert_eq!(throws, "333579009009001122333");
}

#[test]
fn wraps_a_long_diagram() {
    let (code, text, _) = run("routine i z1 z");
    assert_eq!(code, 0);
    let throws = row("throw", &text);
    let (fountain, shower) = ("i".repeat(18), "z1".repeat(18));
    let expected = format!("{fountain}jklmnopqrstuvwxy{shower}23456789abcdefgh{fountain}");
    assert_eq!(throws, expected);
    assert!(text.lines().skip(3).all(|line| line.len() <= 80));
}

#[test]
fn says_why_there_is_no_routine() {
    let balls = "the first pattern uses 3 balls and the second uses 4, \
                 and no throw can add a ball or take one away\n";
    assert_eq!(run("routine 3 4 9"), refused(balls));
    let high = "the second pattern has a throw of 11, which is above your limit of 10\n";
    assert_eq!(run("routine 6 b1 10"), refused(high));
    assert_eq!(run("routine 6 b1 a"), refused(high));
}

#[test]
fn refuses_the_first_bad_argument() {
    let folder = Folder::empty("first-bad");
    let collision = run("check 532");
    assert_eq!(collision.0, 1);
    assert_eq!(folder.run("routine 532 @none 99"), collision);
    let missing = refused("no pattern is saved as @none\n");
    assert_eq!(folder.run("routine 3 @none 99"), missing);
}

#[test]
fn joins_patterns_of_thousands_of_throws() {
    let (first, second) = ("z000000".repeat(700), "5".repeat(5000));
    let (code, text, _) = run_args(&["routine", &first, &second, "z"]);
    assert_eq!(code, 0);
    let throws = row("throw", &text);
    assert!(run_args(&["check", &throws])
        .1
        .ends_with(": 5 balls, highest throw 35\n"));
}
