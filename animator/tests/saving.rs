//! Saving patterns, and using and listing them. The other tests of saved files are in damage.rs,
//! disk.rs and permissions.rs.

mod common;

use common::{printed, refused, run, Folder};

#[test]
fn keeps_saved_patterns() {
    let folder = Folder::empty("keeps");
    assert_eq!(folder.run("list"), printed(""));
    assert_eq!(
        folder.run_args(&["save", "@shower", "7 1"]),
        printed("saved 71 as @shower\n")
    );
    folder.save("@cascade", "3");
    folder.save("@shower", "51");
    assert_eq!(folder.run("list"), printed("@cascade 3\n@shower 51\n"));
    assert_eq!(
        folder.run("routine @cascade @shower 5"),
        run("routine 3 51 5")
    );
    assert_eq!(
        folder.run("check @box"),
        refused("no pattern is saved as @box\n")
    );
}

#[test]
fn a_refused_save_changes_nothing() {
    let folder = Folder::empty("refused");
    folder.save("@mine", "531");
    assert_eq!(folder.run("save @mine 532").0, 1);
    for name in ["mine", "@", "@Mine", "@mine/../../away"] {
        let expected = format!("{name:?} isn't a name: use @ and then a to z, 0 to 9 or -\n");
        assert_eq!(folder.run_args(&["save", name, "3"]), refused(&expected));
    }
    assert_eq!(folder.run("list"), printed("@mine 531\n"));
}

#[test]
fn names_that_look_alike_are_kept_apart() {
    let folder = Folder::empty("alike");
    let long = format!("@{}", "a".repeat(100));
    let longer = format!("{long}a");
    let names = ["@-a", "@a", "@a-", "@a1", "@aa", &long, &longer];
    let mut expected = String::new();
    for (zeros, name) in names.iter().enumerate() {
        let pattern = "0".repeat(zeros + 1);
        folder.save(name, &pattern);
        expected += &format!("{name} {pattern}\n");
    }
    assert_eq!(folder.run("list"), printed(&expected));
}

#[test]
fn a_save_that_runs_out_of_room_loses_nothing() {
    let folder = Folder::empty("full");
    folder.save("@mine", "531");
    folder.save("@other", "b1");
    for name in ["@mine", "@new"] {
        // With this limit on a file's size, the write fails partway, as it would on a full disk.
        let script = r#"trap '' XFSZ; ulimit -f 1; exec "$@""#;
        let (code, _, error) =
            folder.run_by_shell(script, &format!("save {name} {}", "3".repeat(5000)));
        assert_eq!(code, 1);
        assert!(
            error.starts_with(&format!("can't save {name}: ")),
            "{error}"
        );
        assert_eq!(folder.run("list"), printed("@mine 531\n@other b1\n"));
        assert_eq!(folder.saved_files(), ["@mine", "@other"]);
    }
}

#[test]
fn saves_at_the_same_time_lose_nothing() {
    let folder = &Folder::empty("together");
    std::thread::scope(|scope| {
        for n in 1..=9 {
            scope.spawn(move || {
                for name in [format!("@own-{n}"), "@shared".to_string()] {
                    folder.save(&name, &n.to_string());
                }
            });
        }
    });
    let own: String = (1..=9).map(|n| format!("@own-{n} {n}\n")).collect();
    let listed = folder.run("list");
    assert!((1..=9).any(|n| listed == printed(&format!("{own}@shared {n}\n"))));
}
