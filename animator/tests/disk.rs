//! Watches and interrupts the animator as it saves, by preloading disk.c.

#![cfg(target_os = "linux")]

mod common;

use common::{mode_of, outcome_of, printed, refused, set_mode, Folder, ANIMATOR};
use std::collections::BTreeSet;
use std::fs;
use std::ops::Range;
use std::path::{Path, PathBuf};
use std::process::Command;
use std::sync::LazyLock;

/// Interruptions that make a call fail, with EIO and with EINVAL.
const DISK_ERROR: &str = "exit 5";
const NOT_SUPPORTED: &str = "exit 22";

static WATCHER: LazyLock<PathBuf> = LazyLock::new(|| {
    let library = Path::new(env!("CARGO_TARGET_TMPDIR")).join("disk.so");
    let mut compile = Command::new("cc");
    compile.args(["-shared", "-fPIC", "tests/disk.c", "-ldl", "-o"]);
    assert!(compile.arg(&library).status().unwrap().success());
    library
});

/// A save of 531 as @mine, which logs its calls.
fn watched_save(folder: &Folder) -> Command {
    let mut command = folder.command("save @mine 531");
    command.env("LD_PRELOAD", &*WATCHER);
    command.env("DISK_LOG", folder.path.join("log"));
    command
}

/// The same save, which runs a shell command before its call number `at`.
fn interrupted_save(folder: &Folder, at: usize, interruption: &str) -> Command {
    let mut command = watched_save(folder);
    command.env("DISK_AT", at.to_string());
    command.env("DISK_DO", interruption);
    command.env("ANIMATOR", ANIMATOR);
    command
}

/// A folder in which @mine is 3 and @old is 71.
fn folder_in_use(name: &str) -> Folder {
    let folder = Folder::empty(name);
    folder.save("@mine", "3");
    folder.save("@old", "71");
    folder
}

/// The numbers of all the calls that a save makes in a folder like this one.
fn calls_of_a_save(folder: &Folder) -> Range<usize> {
    assert_eq!(outcome_of(&mut watched_save(folder)).0, 0);
    let log = fs::read_to_string(folder.path.join("log")).unwrap();
    assert!(log.contains("write"), "disk.c didn't see the save");
    0..log.lines().count()
}

#[test]
fn a_save_leaves_alone_one_that_has_the_same_process_id() {
    let folder = Folder::empty("same-id");
    let other_save = r#""$ANIMATOR" save @other b1"#;
    let outcome = outcome_of(&mut interrupted_save(&folder, 1, other_save));
    assert_eq!(folder.run("list"), printed("@mine 531\n@other b1\n"));
    assert_eq!(outcome, printed("saved b1 as @other\nsaved 531 as @mine\n"));
}

#[test]
fn each_name_gets_its_own_pattern_wherever_another_save_cuts_in() {
    for at in calls_of_a_save(&folder_in_use("cut-in")) {
        let folder = folder_in_use("cut-in");
        let other_save = r#""$ANIMATOR" save @other 97531"#;
        let outcome = outcome_of(&mut interrupted_save(&folder, at, other_save));
        let expected = "@mine 531\n@old 71\n@other 97531\n";
        assert_eq!(folder.run("list"), printed(expected), "call {at}");
        assert_eq!(outcome.0, 0, "call {at}");
    }
}

#[test]
fn two_saves_under_one_name_leave_one_of_them_whole() {
    for at in calls_of_a_save(&folder_in_use("one-name")) {
        let folder = folder_in_use("one-name");
        let other_save = r#""$ANIMATOR" save @mine 97531"#;
        let outcome = outcome_of(&mut interrupted_save(&folder, at, other_save));
        let whole = ["531", "97531"].map(|mine| printed(&format!("@mine {mine}\n@old 71\n")));
        let found = folder.run("list");
        assert!(whole.contains(&found), "call {at}: {found:?}");
        assert_eq!(outcome.0, 0, "call {at}");
    }
}

#[test]
fn a_save_that_is_killed_anywhere_harms_no_pattern_and_no_later_save() {
    for at in calls_of_a_save(&folder_in_use("killed")) {
        let folder = folder_in_use("killed");
        let killed = interrupted_save(&folder, at, "kill -9 $PPID").status();
        assert_eq!(killed.unwrap().code(), None);
        let whole = ["3", "531"].map(|mine| printed(&format!("@mine {mine}\n@old 71\n")));
        let found = folder.run("list");
        assert!(whole.contains(&found), "call {at}: {found:?}");

        assert_eq!(outcome_of(&mut watched_save(&folder)).0, 0);
        assert_eq!(folder.run("list"), printed("@mine 531\n@old 71\n"));
    }
}

#[test]
fn a_save_syncs_its_folder_last() {
    let folder = folder_in_use("synced");
    assert_eq!(outcome_of(&mut watched_save(&folder)).0, 0);
    let log = fs::read_to_string(folder.path.join("log")).unwrap();
    let last = log.lines().last().unwrap();
    assert!(
        last.starts_with("fsync") && last.ends_with("/saved-patterns\t"),
        "{log}"
    );
}

/// Goes through the logged calls as a disk would, and checks that a power cut could undo none.
fn assert_safe_from_a_power_cut(folder: &Folder) {
    let log = fs::read_to_string(folder.path.join("log")).unwrap();
    let folder = folder.path.canonicalize().unwrap();
    let mut made = BTreeSet::new();
    let mut unsynced = BTreeSet::new();
    for line in log.lines() {
        let fields: Vec<&str> = line.split('\t').collect();
        let (path, target) = (folder.join(fields[1]), folder.join(fields[2]));
        match fields[0] {
            "mkdir" if !made.insert(path.clone()) => false,
            "mkdir" => unsynced.insert(path.parent().unwrap().to_owned()),
            "write" | "fchmod" => unsynced.insert(path),
            "fsync" => unsynced.remove(&path),
            "rename" => {
                assert!(!unsynced.contains(&path), "it could be empty:\n{log}");
                unsynced.insert(target.parent().unwrap().to_owned())
            }
            call => panic!("disk.c doesn't log {call}"),
        };
    }
    assert!(unsynced.is_empty(), "{unsynced:?} isn't synced:\n{log}");
}

#[test]
fn a_power_cut_cannot_undo_a_first_save_or_a_later_one() {
    let folder = Folder::empty("power");
    for _ in 0..2 {
        assert_eq!(outcome_of(&mut watched_save(&folder)).0, 0);
        assert_safe_from_a_power_cut(&folder);
    }
}

#[test]
fn a_power_cut_cannot_undo_a_save_that_follows_a_killed_one() {
    for at in calls_of_a_save(&Folder::empty("power-killed")) {
        let folder = Folder::empty("power-killed");
        let killed = interrupted_save(&folder, at, "kill -9 $PPID").status();
        assert_eq!(killed.unwrap().code(), None);

        // Its draft holds nothing that she was told is saved.
        let log = fs::read_to_string(folder.path.join("log")).unwrap_or_default();
        let others = log
            .split_inclusive('\n')
            .filter(|it| !it.starts_with("write"));
        fs::write(folder.path.join("log"), others.collect::<String>()).unwrap();

        assert_eq!(outcome_of(&mut watched_save(&folder)).0, 0);
        assert_safe_from_a_power_cut(&folder);
    }
}

#[test]
fn a_failed_sync_of_the_folder_is_reported_unless_the_disk_has_none() {
    let folder = folder_in_use("unsynced");
    let last = calls_of_a_save(&folder).end - 1;
    let save_with = |fault| outcome_of(&mut interrupted_save(&folder, last, fault));
    let warning =
        "@mine is saved, but a power cut could undo it: Input/output error (os error 5)\n";
    assert_eq!(save_with(DISK_ERROR), refused(warning));
    assert_eq!(save_with(NOT_SUPPORTED), printed("saved 531 as @mine\n"));
}

#[test]
fn whichever_call_fails_she_is_told_the_truth_and_nothing_is_left_behind() {
    // Making a folder that's already there is the one call that's free to fail.
    for at in calls_of_a_save(&folder_in_use("failed")).skip(1) {
        let folder = folder_in_use("failed");
        let (code, _, error) = outcome_of(&mut interrupted_save(&folder, at, DISK_ERROR));
        let mine = match error.split_once(':') {
            Some(("can't save @mine", _)) => "3",
            Some(("@mine is saved, but a power cut could undo it", _)) => "531",
            _ => panic!("call {at}: {error:?}"),
        };
        assert_eq!(code, 1, "call {at}");
        let expected = format!("@mine {mine}\n@old 71\n");
        assert_eq!(folder.run("list"), printed(&expected), "call {at}");
        assert_eq!(folder.saved_files(), ["@mine", "@old"], "call {at}");
    }
}

#[test]
fn a_private_pattern_is_never_open_to_others_wherever_its_save_stops() {
    let private_folder = || {
        let folder = folder_in_use("stopped-private");
        set_mode(&folder.file_of("@mine"), 0o400);
        folder
    };
    for at in calls_of_a_save(&private_folder()) {
        for interruption in ["kill -9 $PPID", DISK_ERROR] {
            let folder = private_folder();
            interrupted_save(&folder, at, interruption)
                .output()
                .unwrap();
            let mode = |name: &str| mode_of(&folder.file_of(name));
            assert_eq!(mode("@mine"), 0o400, "call {at}");
            // That goes for any draft too.
            for name in folder.saved_files().iter().filter(|name| *name != "@old") {
                assert_eq!(mode(name) & 0o077, 0, "{name} at call {at}");
            }
        }
    }
}
