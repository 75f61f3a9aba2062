//! Runs the built animator as a juggler would.

mod common;

use common::{outcome_of, printed, refused, row, run, run_args, Folder};
use std::fs;
use std::process::Stdio;

#[test]
fn checks_a_pattern() {
    assert_eq!(
        run_args(&["check", "B 1"]),
        printed("b1: 6 balls, highest throw 11\n")
    );
    assert_eq!(run("check 1"), printed("1: 1 ball, highest throw 1\n"));
}

#[test]
fn points_to_the_throws_that_collide() {
    let expected = "\
4343 can't be juggled
^^   the 4 on beat 1 and the 3 on beat 2 would land together
  ^^ the 4 on beat 3 and the 3 on beat 4 would land together
";
    assert_eq!(run_args(&["check", "4 3 4 3"]), refused(expected));
}

#[test]
fn explains_bad_notation() {
    let expected =
        "can't read \"5,1\": character 2 isn't a throw: use 0 to 9, or a to z for 10 to 35\n";
    assert_eq!(run("check 5,1"), refused(expected));
}

#[test]
fn shows_its_usage() {
    let (code, _, error) = run("juggle");
    assert_eq!(code, 2);
    assert!(error.starts_with("usage: animator"));
    assert!(error.contains("animator act HIGHEST_THROW PART PART...\n"));
    assert!(error.contains("animator act HIGHEST_THROW PART PART... --finish THROW\n"));
    assert_eq!(run("act"), run("juggle"));
}

#[test]
fn draws_a_routine() {
    let expected = "\
A is 3, and B is 51.
Way in:  throw 4 (leave A before its beat 1, enter B at its beat 1)
Way out: throw 2 (leave B before its beat 1, enter A at its beat 1)

pattern A A A + B B B B B B + A A A
hand    R L R L R L R L R L R L R L
throw   3 3 3 4 5 1 5 1 5 1 2 3 3 3
ball 1  3-----4-------1-5---------3-
ball 2    3-----5---------1-2---3---
ball 3      3-----1-5---------3-----
";
    assert_eq!(run("routine 3 51 5"), printed(expected));
}

#[test]
fn draws_patterns_that_connect_and_an_empty_hand() {
    let expected = "\
A is 2, and B is 303.
Way in:  no extra throws (leave A before its beat 1, enter B at its beat 3)
Way out: no extra throws (leave B before its beat 3, enter A at its beat 1)

pattern A A B B B A A
hand    R L R L R L R
throw   2 2 3 3 0 2 2
ball 1  2---3-----2---
ball 2    2---3-----2-
";
    assert_eq!(run("routine 2 303 3"), printed(expected));
}

#[test]
fn wraps_a_long_diagram() {
    let (code, text, _) = run("routine i z1 z");
    assert_eq!(code, 0);
    let throws = row("throw", &text);
    let (fountain, shower) = ("i".repeat(18), "z1".repeat(18));
    let expected = format!("{fountain}jklmnopqrstuvwxy{shower}23456789abcdefgh{fountain}");
    assert_eq!(throws, expected);
    assert!(text.lines().skip(3).all(|line| line.len() <= 80));
}

#[test]
fn says_why_there_is_no_routine() {
    let balls = "the first pattern uses 3 balls and the second uses 4, \
                 and no throw can add a ball or take one away\n";
    assert_eq!(run("routine 3 4 9"), refused(balls));
    let high = "the second pattern has a throw of 11, which is above your limit of 10\n";
    assert_eq!(run("routine 6 b1 10"), refused(high));
    assert_eq!(run("routine 6 b1 a"), refused(high));
    let limit = "the highest throw can be 0 to 35, and not -1\n";
    assert_eq!(run("routine 3 3 -1"), refused(limit));
}

#[test]
fn keeps_saved_patterns() {
    let folder = Folder::empty("keeps");
    assert_eq!(folder.run("list"), printed(""));
    assert_eq!(
        folder.run_args(&["save", "@shower", "7 1"]),
        printed("saved 71 as @shower\n")
    );
    folder.save("@cascade", "3");
    folder.save("@shower", "51");
    assert_eq!(folder.run("list"), printed("@cascade 3\n@shower 51\n"));
    assert_eq!(
        folder.run("routine @cascade @shower 5"),
        run("routine 3 51 5")
    );
    assert_eq!(
        folder.run("check @box"),
        refused("no pattern is saved as @box\n")
    );
}

#[test]
fn a_refused_save_changes_nothing() {
    let folder = Folder::empty("refused");
    folder.save("@mine", "531");
    assert_eq!(folder.run("save @mine 532").0, 1);
    for name in ["mine", "@", "@Mine", "@mine/../../away"] {
        let expected = format!("{name:?} isn't a name: use @ and then a to z, 0 to 9 or -\n");
        assert_eq!(folder.run_args(&["save", name, "3"]), refused(&expected));
    }
    assert_eq!(folder.run("list"), printed("@mine 531\n"));
}

#[test]
fn names_that_look_alike_are_kept_apart() {
    let folder = Folder::empty("alike");
    let long = format!("@{}", "a".repeat(100));
    let longer = format!("{long}a");
    let names = ["@-a", "@a", "@a-", "@a1", "@aa", &long, &longer];
    let mut expected = String::new();
    for (zeros, name) in names.iter().enumerate() {
        let pattern = "0".repeat(zeros + 1);
        folder.save(name, &pattern);
        expected += &format!("{name} {pattern}\n");
    }
    assert_eq!(folder.run("list"), printed(&expected));
}

#[test]
fn a_save_that_runs_out_of_room_loses_nothing() {
    let folder = Folder::empty("full");
    folder.save("@mine", "531");
    folder.save("@other", "b1");
    for name in ["@mine", "@new"] {
        // With this limit on a file's size, the write fails partway, as it would on a full disk.
        let script = r#"trap '' XFSZ; ulimit -f 1; exec "$@""#;
        let (code, _, error) =
            folder.run_by_shell(script, &format!("save {name} {}", "3".repeat(5000)));
        assert_eq!(code, 1);
        assert!(
            error.starts_with(&format!("can't save {name}: ")),
            "{error}"
        );
        assert_eq!(folder.run("list"), printed("@mine 531\n@other b1\n"));
        assert_eq!(folder.saved_files(), ["@mine", "@other"]);
    }
}

#[test]
fn a_saved_pattern_is_checked_again_when_it_is_used() {
    let folder = Folder::empty("edited");
    folder.save("@mine", "531");
    folder.put("@mine", "532\n");
    assert_eq!(folder.run("routine 3 @mine 5"), run("check 532"));
}

#[test]
fn saves_at_the_same_time_lose_nothing() {
    let folder = &Folder::empty("together");
    std::thread::scope(|scope| {
        for n in 1..=9 {
            scope.spawn(move || {
                for name in [format!("@own-{n}"), "@shared".to_string()] {
                    folder.save(&name, &n.to_string());
                }
            });
        }
    });
    let own: String = (1..=9).map(|n| format!("@own-{n} {n}\n")).collect();
    let listed = folder.run("list");
    assert!((1..=9).any(|n| listed == printed(&format!("{own}@shared {n}\n"))));
}

#[test]
fn joins_patterns_of_thousands_of_throws() {
    let (first, second) = ("z000000".repeat(700), "5".repeat(5000));
    let (code, text, _) = run_args(&["routine", &first, &second, "z"]);
    assert_eq!(code, 0);
    let throws = row("throw", &text);
    assert!(run_args(&["check", &throws])
        .1
        .ends_with(": 5 balls, highest throw 35\n"));
}

#[test]
fn stops_quietly_when_its_reader_has_seen_enough() {
    // The diagram is far more than a pipe holds.
    let line = format!("routine {} 51 5", "3".repeat(50_000));
    let mut child = Folder::empty("pipe")
        .command(&line)
        .stdout(Stdio::piped())
        .stderr(Stdio::piped())
        .spawn()
        .unwrap();
    drop(child.stdout.take());
    let output = child.wait_with_output().unwrap();
    assert_eq!(String::from_utf8(output.stderr).unwrap(), "");
    assert_eq!(output.status.code(), Some(0));
}

#[test]
#[cfg(target_os = "linux")]
fn every_command_keeps_to_its_exit_codes_when_it_cannot_print() {
    let folder = Folder::empty("no-room");
    let full = || fs::File::create("/dev/full").unwrap();
    let no_room = refused("can't print: No space left on device (os error 28)\n");
    for line in [
        "check 3",
        "routine 3 51 5",
        "act 5 3 51",
        "save @mine 531",
        "list",
    ] {
        assert_eq!(outcome_of(folder.command(line).stdout(full())), no_room);
        assert_eq!(
            outcome_of(folder.command(line).stdout(full()).stderr(full())).0,
            1
        );
    }
    assert_eq!(outcome_of(folder.command("check 532").stderr(full())).0, 1);
    assert_eq!(outcome_of(folder.command("juggle").stderr(full())).0, 2);
}
