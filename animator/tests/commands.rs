//! Runs the built animator as a juggler would.

use std::process::Command;

/// The exit code, the standard output and the standard error.
type Outcome = (i32, String, String);

fn run(args: &[&str]) -> Outcome {
    let output = Command::new(env!("CARGO_BIN_EXE_animator"))
        .args(args)
        .output()
        .unwrap();
    let text = |bytes| String::from_utf8(bytes).unwrap();
    let code = output.status.code().unwrap();
    (code, text(output.stdout), text(output.stderr))
}

fn printed(text: &str) -> Outcome {
    (0, text.into(), String::new())
}

fn refused(text: &str) -> Outcome {
    (1, String::new(), text.into())
}

#[test]
fn checks_a_pattern() {
    assert_eq!(
        run(&["check", "B 1"]),
        printed("b1: 6 balls, highest throw 11\n")
    );
    assert_eq!(
        run(&["check", "1"]),
        printed("1: 1 ball, highest throw 1\n")
    );
}

#[test]
fn points_to_the_throws_that_collide() {
    let expected = "\
4343 can't be juggled
^^   the 4 on beat 1 and the 3 on beat 2 would land together
  ^^ the 4 on beat 3 and the 3 on beat 4 would land together
";
    assert_eq!(run(&["check", "4 3 4 3"]), refused(expected));
}

#[test]
fn explains_bad_notation() {
    let expected =
        "can't read \"5,1\": character 2 isn't a throw: use 0 to 9, or a to z for 10 to 35\n";
    assert_eq!(run(&["check", "5,1"]), refused(expected));
}

#[test]
fn shows_its_usage() {
    let (code, _, error) = run(&["juggle"]);
    assert_eq!(code, 2);
    assert!(error.starts_with("usage: animator"));
}
