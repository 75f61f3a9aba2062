//! Saving patterns, and using and listing them. The other tests of saved files are in damage.rs,
//! disk.rs and permissions.rs.

mod common;

use common::{printed, refused, run, Folder, Outcome};
use std::fs;

/// The rest of such a message is the system's own.
fn assert_refusal_begins((code, text, error): Outcome, start: &str) {
    assert_eq!((code, text.as_str()), (1, ""));
    assert!(error.starts_with(start), "{error}");
}

#[test]
fn keeps_saved_patterns() {
    let folder = Folder::empty("keeps");
    assert_eq!(folder.run("list"), printed(""));
    assert_eq!(
        folder.run_args(&["save", "@shower", "7 1"]),
        printed("saved 71 as @shower\n")
    );
    folder.save("@cascade", "3");
    folder.save("@shower", "51");
    assert_eq!(folder.run("list"), printed("@cascade 3\n@shower 51\n"));
    assert_eq!(
        folder.run("routine @cascade @shower 5"),
        run("routine 3 51 5")
    );
    assert_eq!(
        folder.run("check @box"),
        refused("no pattern is saved as @box\n")
    );
}

#[test]
fn a_refused_save_changes_nothing() {
    let folder = Folder::empty("refused");
    folder.save("@mine", "531");
    assert_eq!(folder.run("save @mine 532").0, 1);
    for name in ["mine", "@", "@Mine", "@mine/../../away"] {
        let expected = format!("{name:?} isn't a name: use @ and then a to z, 0 to 9 or -\n");
        assert_eq!(folder.run_args(&["save", name, "3"]), refused(&expected));
    }
    assert_eq!(folder.run("list"), printed("@mine 531\n"));
}

#[test]
fn a_bad_pattern_is_refused_before_a_bad_name() {
    let collision = run("check 532");
    assert_eq!(collision.0, 1);
    assert_eq!(Folder::empty("both-bad").run("save Bad 532"), collision);
}

#[test]
fn a_pattern_is_listed_as_it_is_written_and_saved_in_its_plain_form() {
    let folder = Folder::empty("as-written");
    folder.put("@s", " B 1 \n");
    assert_eq!(folder.run("list"), printed("@s  B 1\n"));
    assert_eq!(folder.run("save @t @s"), printed("saved b1 as @t\n"));
    assert_eq!(fs::read(folder.file_of("@t")).unwrap(), b"b1\n");
}

#[test]
fn names_that_look_alike_are_kept_apart() {
    let folder = Folder::empty("alike");
    let long = format!("@{}", "a".repeat(100));
    let longer = format!("{long}a");
    let names = ["@-a", "@a", "@a-", "@a1", "@aa", &long, &longer];
    let mut expected = String::new();
    for (zeros, name) in names.iter().enumerate() {
        let pattern = "0".repeat(zeros + 1);
        folder.save(name, &pattern);
        expected += &format!("{name} {pattern}\n");
    }
    assert_eq!(folder.run("list"), printed(&expected));
}

#[test]
fn a_save_that_runs_out_of_room_loses_nothing() {
    let folder = Folder::empty("full");
    folder.save("@mine", "531");
    folder.save("@other", "b1");
    for name in ["@mine", "@new"] {
        // With this limit on a file's size, the write fails partway, as it would on a full disk.
        let script = r#"trap '' XFSZ; ulimit -f 1; exec "$@""#;
        let line = format!("save {name} {}", "3".repeat(5000));
        let found = folder.run_by_shell(script, &line);
        assert_refusal_begins(found, &format!("can't save {name}: "));
        assert_eq!(folder.run("list"), printed("@mine 531\n@other b1\n"));
        assert_eq!(folder.saved_files(), ["@mine", "@other"]);
    }
}

#[test]
fn a_folder_is_not_saved_over() {
    let folder = Folder::empty("over-a-folder");
    fs::create_dir_all(folder.file_of("@dir")).unwrap();
    assert_refusal_begins(folder.run("save @dir 3"), "can't save @dir: ");
    assert_eq!(folder.saved_files(), ["@dir"]);
}

#[test]
fn a_plain_file_in_place_of_the_saved_folder_is_reported() {
    let folder = Folder::empty("no-folder");
    fs::write(folder.saved_folder(), "").unwrap();
    assert_refusal_begins(folder.run("list"), "can't list saved-patterns: ");
    assert_refusal_begins(folder.run("save @a 3"), "can't save @a: ");
    assert_refusal_begins(folder.run("check @a"), "can't load @a: ");
}

#[test]
fn saves_at_the_same_time_lose_nothing() {
    let folder = &Folder::empty("together");
    std::thread::scope(|scope| {
        for n in 1..=9 {
            scope.spawn(move || {
                for name in [format!("@own-{n}"), "@shared".to_string()] {
                    folder.save(&name, &n.to_string());
                }
            });
        }
    });
    let own: String = (1..=9).map(|n| format!("@own-{n} {n}\n")).collect();
    let listed = folder.run("list");
    assert!((1..=9).any(|n| listed == printed(&format!("{own}@shared {n}\n"))));
}
