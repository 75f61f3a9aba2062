//! Prints the animator's answers, and notices when it can't.

use crate::Result;
use std::ffi::c_int;
use std::fmt::Display;
use std::fs::File;
use std::io::{self, BufWriter, ErrorKind, Write};
use std::mem::ManuallyDrop;
use std::os::fd::{AsRawFd, FromRawFd};

/// A reader that stops early, as `head` does, isn't a failure.
pub fn print(report: impl Display) -> Result<()> {
    survive_a_file_size_limit();
    // `Stdout` takes a write to a read-only output for a success, and a `File` doesn't.
    // SAFETY: Rust keeps the standard output open for the whole run, and this never closes it.
    let file = ManuallyDrop::new(unsafe { File::from_raw_fd(io::stdout().as_raw_fd()) });
    let mut out = BufWriter::new(&*file);
    match write!(out, "{report}").and_then(|()| out.flush()) {
        Err(error) if error.kind() != ErrorKind::BrokenPipe => {
            Err(format!("can't print: {error}").into())
        }
        _ => Ok(()),
    }
}

/// Makes a write past `ulimit -f` fail as on a full disk, where it would have killed the animator.
fn survive_a_file_size_limit() {
    const SIGXFSZ: c_int = 25;
    const SIG_IGN: usize = 1;
    extern "C" {
        fn signal(number: c_int, handler: usize) -> usize;
    }
    // SAFETY: ignoring a signal runs none of our code.
    unsafe { signal(SIGXFSZ, SIG_IGN) };
}
