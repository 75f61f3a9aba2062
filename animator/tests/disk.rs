//! Watches and interrupts the animator as it saves, by preloading disk.c.

#![cfg(target_os = "linux")]

mod common;

use common::{animator, empty_folder, outcome_of, printed, run_in, Outcome};
use std::path::{Path, PathBuf};
use std::process::Command;
use std::sync::LazyLock;

static WATCHER: LazyLock<PathBuf> = LazyLock::new(|| {
    let library = Path::new(env!("CARGO_TARGET_TMPDIR")).join("disk.so");
    let mut compile = Command::new("cc");
    compile.args(["-shared", "-fPIC", "tests/disk.c", "-ldl", "-o"]);
    assert!(compile.arg(&library).status().unwrap().success());
    library
});

/// A save of 531 as @mine, which logs its calls.
fn watched_save(folder: &Path) -> Command {
    let mut command = animator(folder, &["save", "@mine", "531"]);
    command.env("LD_PRELOAD", &*WATCHER);
    command.env("DISK_LOG", folder.join("log"));
    command
}

/// The same save, which runs a shell command before its call number `at`.
fn interrupted_save(folder: &Path, at: usize, interruption: &str) -> Command {
    let mut command = watched_save(folder);
    command.env("DISK_AT", at.to_string());
    command.env("DISK_DO", interruption);
    command.env("ANIMATOR", env!("CARGO_BIN_EXE_animator"));
    command
}

fn listed(folder: &Path) -> Outcome {
    run_in(folder, &["list"])
}

#[test]
fn a_save_leaves_alone_one_that_has_the_same_process_id() {
    let folder = empty_folder("same-id");
    let other_save = r#""$ANIMATOR" save @other b1"#;
    let outcome = outcome_of(&mut interrupted_save(&folder, 1, other_save));
    assert_eq!(listed(&folder), printed("@mine 531\n@other b1\n"));
    assert_eq!(outcome, printed("saved b1 as @other\nsaved 531 as @mine\n"));
}
