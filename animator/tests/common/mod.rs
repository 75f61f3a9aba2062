//! Runs the built animator.

// Each file of tests has its own copy of this module, and uses only some of it.
#![allow(dead_code)]

use std::fs;
use std::os::unix::fs::PermissionsExt;
use std::path::{Path, PathBuf};
use std::process::Command;

pub const ANIMATOR: &str = env!("CARGO_BIN_EXE_animator");

/// The exit code, the standard output and the standard error.
pub type Outcome = (i32, String, String);

/// Each space ends an argument, so a line that ends with a space has an empty one.
fn arguments(line: &str) -> Vec<&str> {
    line.split(' ').collect()
}

/// Runs a line such as "check 531".
pub fn run(line: &str) -> Outcome {
    run_args(&arguments(line))
}

/// Runs arguments that may have spaces in them.
pub fn run_args(args: &[&str]) -> Outcome {
    let path = PathBuf::from(env!("CARGO_TARGET_TMPDIR"));
    Folder { path }.run_args(args)
}

/// A folder to run the animator in, which has its own saved patterns.
pub struct Folder {
    pub path: PathBuf,
}

impl Folder {
    /// Tests run at the same time, so each needs its own name.
    pub fn empty(name: &str) -> Self {
        let path = Path::new(env!("CARGO_TARGET_TMPDIR")).join(name);
        if path.exists() {
            fs::remove_dir_all(&path).unwrap();
        }
        fs::create_dir_all(&path).unwrap();
        Self { path }
    }

    pub fn run(&self, line: &str) -> Outcome {
        self.run_args(&arguments(line))
    }

    pub fn run_args(&self, args: &[&str]) -> Outcome {
        outcome_of(self.program(ANIMATOR).args(args))
    }

    /// Runs a shell script, in which "$@" is the animator with this line's arguments.
    pub fn run_by_shell(&self, script: &str, line: &str) -> Outcome {
        let mut shell = self.program("sh");
        shell.args(["-c", script, "sh", ANIMATOR]);
        outcome_of(shell.args(arguments(line)))
    }

    /// A line that hasn't been run yet, for a test to give it an output or an environment.
    pub fn command(&self, line: &str) -> Command {
        let mut command = self.program(ANIMATOR);
        command.args(arguments(line));
        command
    }

    fn program(&self, name: &str) -> Command {
        let mut command = Command::new(name);
        command.current_dir(&self.path);
        command
    }

    /// Saves a pattern with the animator, which has to succeed.
    pub fn save(&self, name: &str, pattern: &str) {
        assert_eq!(self.run_args(&["save", name, pattern]).0, 0);
    }

    /// Writes a saved file by hand.
    pub fn put(&self, name: &str, contents: impl AsRef<[u8]>) {
        fs::create_dir_all(self.saved_folder()).unwrap();
        fs::write(self.file_of(name), contents).unwrap();
    }

    pub fn saved_folder(&self) -> PathBuf {
        self.path.join("saved-patterns")
    }

    pub fn file_of(&self, name: &str) -> PathBuf {
        self.saved_folder().join(name)
    }

    /// Everything in saved-patterns/, including what `list` leaves out.
    pub fn saved_files(&self) -> Vec<String> {
        let entries = fs::read_dir(self.saved_folder()).unwrap();
        let mut names: Vec<String> = entries
            .map(|entry| entry.unwrap().file_name().into_string().unwrap())
            .collect();
        names.sort();
        names
    }
}

pub fn outcome_of(command: &mut Command) -> Outcome {
    let output = command.output().unwrap();
    let text = |bytes| String::from_utf8(bytes).unwrap();
    let code = output.status.code().unwrap();
    (code, text(output.stdout), text(output.stderr))
}

pub fn printed(text: &str) -> Outcome {
    (0, text.into(), String::new())
}

pub fn refused(text: &str) -> Outcome {
    (1, String::new(), text.into())
}

/// A diagram's row with this label, with its wrapped blocks joined and no spaces.
pub fn row(label: &str, diagram: &str) -> String {
    let blocks = diagram.lines().filter_map(|line| line.strip_prefix(label));
    blocks.collect::<String>().replace(' ', "")
}

pub fn mode_of(path: &Path) -> u32 {
    fs::metadata(path).unwrap().permissions().mode() & 0o7777
}

pub fn set_mode(path: &Path, mode: u32) {
    fs::set_permissions(path, fs::Permissions::from_mode(mode)).unwrap();
}

/// What the animator says of a damaged file.
pub fn damaged(name: &str) -> String {
    format!(
        "{name} is damaged, so save it again: \
         its file needs just one line of throws, ending with a line break\n"
    )
}

/// Runs a routine or an act that has to succeed, and returns its cues and its diagram's throws.
pub fn planned(line: &str) -> (String, String) {
    let (code, text, error) = run(line);
    assert_eq!((code, error.as_str()), (0, ""));
    let (cues, diagram) = text.split_once("\n\n").unwrap();
    (cues.into(), row("throw", diagram))
}
