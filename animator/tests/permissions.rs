//! Who may read a saved file, after it's saved over.

mod common;

use common::{empty_folder, mode_of, printed, run_by_shell, run_in, set_mode};

#[test]
fn a_private_pattern_stays_private() {
    let folder = empty_folder("private");
    let path = folder.join("saved-patterns/@p");
    let save = |line| assert_eq!(run_by_shell(&folder, r#"umask 022; "$@""#, line).0, 0);
    save("save @p 3");
    assert_eq!(mode_of(&path), 0o644);
    for mode in [0o600, 0o664] {
        set_mode(&path, mode);
        save("save @p 51");
        assert_eq!(mode_of(&path), mode);
        assert_eq!(run_in(&folder, &["list"]), printed("@p 51\n"));
    }
}
