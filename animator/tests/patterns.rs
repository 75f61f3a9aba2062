//! Checks patterns with the built animator. Those that can't be juggled are in collisions.rs.

mod common;

use common::{printed, refused, run, run_args};

#[test]
fn checks_a_pattern() {
    assert_eq!(
        run_args(&["check", "B 1"]),
        printed("b1: 6 balls, highest throw 11\n")
    );
    assert_eq!(run("check 1"), printed("1: 1 ball, highest throw 1\n"));
}

#[test]
fn explains_bad_notation() {
    let expected =
        "can't read \"5,1\": character 2 isn't a throw: use 0 to 9, or a to z for 10 to 35\n";
    assert_eq!(run("check 5,1"), refused(expected));
}
