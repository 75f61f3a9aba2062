//! Runs the built animator.

// Each file of tests has its own copy of this module, and uses only some of it.
#![allow(dead_code)]

use std::fs;
use std::os::unix::fs::PermissionsExt;
use std::path::{Path, PathBuf};
use std::process::Command;

/// The exit code, the standard output and the standard error.
pub type Outcome = (i32, String, String);

/// Each space ends an argument, so a line that ends with a space has an empty one.
pub fn arguments(line: &str) -> Vec<&str> {
    line.split(' ').collect()
}

/// Runs a line such as "check 531".
pub fn run(line: &str) -> Outcome {
    run_args(&arguments(line))
}

/// Runs arguments that may have spaces in them.
pub fn run_args(args: &[&str]) -> Outcome {
    run_in(Path::new(env!("CARGO_TARGET_TMPDIR")), args)
}

pub fn run_in(folder: &Path, args: &[&str]) -> Outcome {
    outcome_of(&mut animator(folder, args))
}

/// Runs a shell script, in which "$@" is the animator with this line's arguments.
pub fn run_by_shell(folder: &Path, script: &str, line: &str) -> Outcome {
    let mut shell = Command::new("sh");
    shell.args(["-c", script, "sh", env!("CARGO_BIN_EXE_animator")]);
    outcome_of(shell.args(arguments(line)).current_dir(folder))
}

pub fn animator(folder: &Path, args: &[&str]) -> Command {
    let mut command = Command::new(env!("CARGO_BIN_EXE_animator"));
    command.args(args).current_dir(folder);
    command
}

pub fn outcome_of(command: &mut Command) -> Outcome {
    let output = command.output().unwrap();
    let text = |bytes| String::from_utf8(bytes).unwrap();
    let code = output.status.code().unwrap();
    (code, text(output.stdout), text(output.stderr))
}

pub fn empty_folder(name: &str) -> PathBuf {
    let folder = Path::new(env!("CARGO_TARGET_TMPDIR")).join(name);
    if folder.exists() {
        fs::remove_dir_all(&folder).unwrap();
    }
    fs::create_dir_all(&folder).unwrap();
    folder
}

pub fn printed(text: &str) -> Outcome {
    (0, text.into(), String::new())
}

pub fn refused(text: &str) -> Outcome {
    (1, String::new(), text.into())
}

/// A diagram's row with this label, with its wrapped blocks joined and no spaces.
pub fn row(label: &str, diagram: &str) -> String {
    let blocks = diagram.lines().filter_map(|line| line.strip_prefix(label));
    blocks.collect::<String>().replace(' ', "")
}

/// Everything in a folder's saved-patterns/, including what `list` leaves out.
pub fn saved_files(folder: &Path) -> Vec<String> {
    let entries = fs::read_dir(folder.join("saved-patterns")).unwrap();
    let mut names: Vec<String> = entries
        .map(|entry| entry.unwrap().file_name().into_string().unwrap())
        .collect();
    names.sort();
    names
}

pub fn mode_of(path: &Path) -> u32 {
    fs::metadata(path).unwrap().permissions().mode() & 0o7777
}

pub fn set_mode(path: &Path, mode: u32) {
    fs::set_permissions(path, fs::Permissions::from_mode(mode)).unwrap();
}
