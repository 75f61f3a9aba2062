//! Who may read a saved file, after it's saved over.

mod common;

use common::{mode_of, printed, set_mode, Folder};
use std::fs;
use std::os::unix::fs::{chown, symlink, MetadataExt};

#[test]
fn a_private_pattern_stays_private() {
    let folder = Folder::empty("private");
    let path = folder.file_of("@p");
    let save = |line| assert_eq!(folder.run_by_shell(r#"umask 022; "$@""#, line).0, 0);
    save("save @p 3");
    assert_eq!(mode_of(&path), 0o644);
    for mode in [0o600, 0o664] {
        set_mode(&path, mode);
        save("save @p 51");
        assert_eq!(mode_of(&path), mode);
        assert_eq!(folder.run("list"), printed("@p 51\n"));
    }
}

#[test]
fn a_save_keeps_any_permissions_and_gives_a_new_name_the_usual_ones() {
    for umask in [0o000, 0o022, 0o077] {
        let folder = Folder::empty("modes");
        let [path, other] = ["@p", "@other"].map(|name| folder.file_of(name));
        let script = format!(r#"umask {umask:o}; "$@""#);
        let save = |line| assert_eq!(folder.run_by_shell(&script, line).0, 0);
        save("save @p 3");
        save("save @other @p");
        // Steps of 7 give the owner, the group and the others each of their eight settings.
        for mode in (0..=0o777).step_by(7).chain([0o2750, 0o4755]) {
            set_mode(&path, mode);
            save("save @p 51");
            assert_eq!(mode_of(&path), mode, "{mode:o} with umask {umask:o}");
            assert_eq!(mode_of(&other), 0o666 & !umask);
        }
    }
}

#[test]
fn the_permissions_still_apply_to_the_same_owner_and_group() {
    let folder = Folder::empty("owners");
    let path = folder.file_of("@p");
    let owners = || fs::metadata(&path).map(|it| (it.uid(), it.gid())).unwrap();
    folder.save("@p", "3");
    // Only root can give a file away. For anyone else, this test's file stays their own.
    let _ = chown(&path, Some(1234), Some(5678));
    set_mode(&path, 0o640);
    let before = owners();
    folder.save("@p", "51");
    assert_eq!((owners(), mode_of(&path)), (before, 0o640));
}

#[test]
fn a_save_over_a_link_keeps_the_permissions_of_the_file_that_it_led_to() {
    for (target, mode) in [
        ("../private", 0o600),
        ("../gone", 0o644),
        ("@p", 0o644),
        ("..", 0o644),
    ] {
        let folder = Folder::empty("links");
        let path = folder.file_of("@p");
        fs::create_dir(folder.saved_folder()).unwrap();
        fs::write(folder.path.join("private"), "3\n").unwrap();
        set_mode(&folder.path.join("private"), 0o600);
        symlink(target, &path).unwrap();
        let saved = folder.run_by_shell(r#"umask 022; "$@""#, "save @p 51");
        assert_eq!(saved, printed("saved 51 as @p\n"));
        assert_eq!(mode_of(&path), mode, "{target}");
    }
}
