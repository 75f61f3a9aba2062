//! What each command does when its output won't take the answer.

#![cfg(target_os = "linux")]

mod common;

use common::{animator, empty_folder, outcome_of, printed, refused, run_in};
use std::fs::{self, File};

/// The save comes first, so that there's something to list.
const COMMANDS: [&str; 6] = [
    "save @q 441",
    "list",
    "check 3",
    "routine 3 51 5",
    "act 5 3 51",
    "act 5 3 3 --finish 5",
];

#[test]
fn an_output_that_is_open_only_for_reading_is_reported() {
    let folder = empty_folder("read-only");
    let cues = folder.join("cues.txt");
    fs::write(&cues, "an old cue sheet\n").unwrap();
    for line in COMMANDS {
        let mut command = animator(&folder, &line.split(' ').collect::<Vec<_>>());
        let found = outcome_of(command.stdout(File::open(&cues).unwrap()));
        let expected = "can't print: Bad file descriptor (os error 9)\n";
        assert_eq!(found, refused(expected), "{line}");
    }
    assert_eq!(run_in(&folder, &["list"]), printed("@q 441\n"));
}
