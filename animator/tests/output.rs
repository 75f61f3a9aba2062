//! What each command does when its output won't take the answer.

mod common;

use common::{damaged, outcome_of, printed, refused, Folder};
use std::fs::{self, File};
use std::os::{fd::OwnedFd, unix::net::UnixStream};
use std::process::Stdio;

/// The save comes first, so that there's something to list.
const COMMANDS: [&str; 6] = [
    "save @q 441",
    "list",
    "check 3",
    "routine 3 51 5",
    "act 5 3 51",
    "act 5 3 3 --finish 5",
];

const NO_ROOM: &str = "can't print: No space left on device (os error 28)\n";

/// An output that has no room.
fn full() -> File {
    File::create("/dev/full").unwrap()
}

/// An output whose reader has gone.
fn unread() -> OwnedFd {
    UnixStream::pair().unwrap().0.into()
}

#[test]
#[cfg(target_os = "linux")]
fn an_output_that_is_open_only_for_reading_is_reported() {
    let folder = Folder::empty("read-only");
    let cues = folder.path.join("cues.txt");
    fs::write(&cues, "an old cue sheet\n").unwrap();
    for line in COMMANDS {
        let mut command = folder.command(line);
        let found = outcome_of(command.stdout(File::open(&cues).unwrap()));
        let expected = "can't print: Bad file descriptor (os error 9)\n";
        assert_eq!(found, refused(expected), "{line}");
    }
    assert_eq!(folder.run("list"), printed("@q 441\n"));
}

#[test]
#[cfg(target_os = "linux")]
fn every_command_fails_whenever_an_open_output_will_not_take_all_of_its_answer() {
    for (script, reason) in [
        (
            r#""$@" >/dev/full"#,
            "No space left on device (os error 28)",
        ),
        (r#""$@" 1</dev/null"#, "Bad file descriptor (os error 9)"),
        (r#""$@" 1<."#, "Bad file descriptor (os error 9)"),
        (r#": | "$@" 1<&0"#, "Bad file descriptor (os error 9)"),
        // A file may have 512 bytes, so this one takes just the start of the answer.
        (
            r#"printf %510s '' >out; ulimit -f 1; "$@" >>out"#,
            "File too large (os error 27)",
        ),
    ] {
        let folder = Folder::empty("unprinted");
        for line in COMMANDS {
            let expected = refused(&format!("can't print: {reason}\n"));
            let found = folder.run_by_shell(script, line);
            assert_eq!(found, expected, "{line} in {script}");
        }
        assert_eq!(folder.run("list"), printed("@q 441\n"));
    }
}

#[test]
#[cfg(target_os = "linux")]
fn every_command_ends_quietly_if_its_reader_has_gone_or_its_output_is_closed() {
    let folder = Folder::empty("unread");
    for line in COMMANDS {
        let mut command = folder.command(line);
        assert_eq!(outcome_of(command.stdout(unread())), printed(""), "{line}");
        assert_eq!(folder.run_by_shell(r#""$@" >&-"#, line), printed(""));
    }
    assert_eq!(folder.run("list"), printed("@q 441\n"));
}

#[test]
fn stops_quietly_when_its_reader_has_seen_enough() {
    // The diagram is far more than a pipe holds.
    let line = format!("routine {} 51 5", "3".repeat(50_000));
    let mut child = Folder::empty("pipe")
        .command(&line)
        .stdout(Stdio::piped())
        .stderr(Stdio::piped())
        .spawn()
        .unwrap();
    drop(child.stdout.take());
    let output = child.wait_with_output().unwrap();
    assert_eq!(String::from_utf8(output.stderr).unwrap(), "");
    assert_eq!(output.status.code(), Some(0));
}

#[test]
#[cfg(target_os = "linux")]
fn every_command_keeps_to_its_exit_codes_when_it_cannot_print() {
    let folder = Folder::empty("no-room");
    for line in COMMANDS {
        assert_eq!(
            outcome_of(folder.command(line).stdout(full())),
            refused(NO_ROOM)
        );
        assert_eq!(
            outcome_of(folder.command(line).stdout(full()).stderr(full())).0,
            1
        );
    }
    assert_eq!(outcome_of(folder.command("check 532").stderr(full())).0, 1);
    assert_eq!(outcome_of(folder.command("juggle").stderr(full())).0, 2);
}

#[test]
#[cfg(target_os = "linux")]
fn list_names_a_damaged_file_even_if_it_cannot_print_or_its_reader_has_gone() {
    let folder = Folder::empty("list-unprinted");
    folder.put("@a", "3\n");
    folder.put("@b", "5");
    let both = damaged("@b") + NO_ROOM;
    let found = outcome_of(folder.command("list").stdout(full()));
    assert_eq!(found, refused(&both));

    let found = outcome_of(folder.command("list").stdout(unread()));
    assert_eq!(found, refused(&damaged("@b")));
}
