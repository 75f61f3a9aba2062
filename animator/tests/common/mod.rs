//! Runs the built animator.

// Each file of tests has its own copy of this module, and uses only some of it.
#![allow(dead_code)]

use std::fs;
use std::path::{Path, PathBuf};
use std::process::Command;

/// The exit code, the standard output and the standard error.
pub type Outcome = (i32, String, String);

pub fn run(args: &[&str]) -> Outcome {
    run_in(Path::new(env!("CARGO_TARGET_TMPDIR")), args)
}

pub fn run_in(folder: &Path, args: &[&str]) -> Outcome {
    outcome_of(&mut animator(folder, args))
}

pub fn animator(folder: &Path, args: &[&str]) -> Command {
    let mut command = Command::new(env!("CARGO_BIN_EXE_animator"));
    command.args(args).current_dir(folder);
    command
}

pub fn outcome_of(command: &mut Command) -> Outcome {
    let output = command.output().unwrap();
    let text = |bytes| String::from_utf8(bytes).unwrap();
    let code = output.status.code().unwrap();
    (code, text(output.stdout), text(output.stderr))
}

pub fn empty_folder(name: &str) -> PathBuf {
    let folder = Path::new(env!("CARGO_TARGET_TMPDIR")).join(name);
    if folder.exists() {
        fs::remove_dir_all(&folder).unwrap();
    }
    fs::create_dir_all(&folder).unwrap();
    folder
}

pub fn printed(text: &str) -> Outcome {
    (0, text.into(), String::new())
}

pub fn refused(text: &str) -> Outcome {
    (1, String::new(), text.into())
}

/// Everything in a folder's saved-patterns/, including what `list` leaves out.
pub fn saved_files(folder: &Path) -> Vec<String> {
    let entries = fs::read_dir(folder.join("saved-patterns")).unwrap();
    let mut names: Vec<String> = entries
        .map(|entry| entry.unwrap().file_name().into_string().unwrap())
        .collect();
    names.sort();
    names
}
