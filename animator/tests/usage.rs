//! A command that the animator doesn't know.

mod common;

use common::run;

#[test]
fn shows_its_usage() {
    let (code, _, error) = run("juggle");
    assert_eq!(code, 2);
    assert!(error.starts_with("usage: animator"));
    assert!(error.contains("animator act HIGHEST_THROW PART PART...\n"));
    assert!(error.contains("animator act HIGHEST_THROW PART PART... --finish THROW\n"));
    assert_eq!(run("act"), run("juggle"));
}
