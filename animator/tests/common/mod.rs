//! Runs the built animator.

use std::path::Path;
use std::process::Command;

/// The exit code, the standard output and the standard error.
pub type Outcome = (i32, String, String);

pub fn run(args: &[&str]) -> Outcome {
    run_in(Path::new(env!("CARGO_TARGET_TMPDIR")), args)
}

pub fn run_in(folder: &Path, args: &[&str]) -> Outcome {
    let output = Command::new(env!("CARGO_BIN_EXE_animator"))
        .args(args)
        .current_dir(folder)
        .output()
        .unwrap();
    let text = |bytes| String::from_utf8(bytes).unwrap();
    let code = output.status.code().unwrap();
    (code, text(output.stdout), text(output.stderr))
}
