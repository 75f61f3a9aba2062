//! Saved files that were cut short or edited by hand.

mod common;

use common::{damaged, printed, refused, run, Folder};
use std::fs;
use std::path::Path;

#[test]
fn a_saved_pattern_is_checked_again_when_it_is_used() {
    let folder = Folder::empty("edited");
    folder.save("@mine", "531");
    folder.put("@mine", "532\n");
    assert_eq!(folder.run("routine 3 @mine 5"), run("check 532"));
}

#[test]
fn a_name_in_a_saved_file_is_not_followed() {
    let folder = Folder::empty("name-in-file");
    folder.save("@a", "3");
    folder.put("@w", "@a\n");
    let reason = "character 1 isn't a throw: use 0 to 9, or a to z for 10 to 35\n";
    let unread = refused(&format!("can't read \"@a\": {reason}"));
    assert_eq!(folder.run("check @w"), unread);
    let listed = (1, "@a 3\n".into(), format!("can't use @w: {reason}"));
    assert_eq!(folder.run("list"), listed);
}

#[test]
fn every_command_refuses_a_damaged_file_until_it_is_saved_again() {
    let folder = Folder::empty("damaged");
    let whole = printed("531: 3 balls, highest throw 5\n");
    for contents in ["5", "", "53", "531", "531\n441\n"] {
        folder.put("@a", contents);
        for line in ["check @a", "routine 3 @a 5", "save @b @a"] {
            assert_eq!(folder.run(line), refused(&damaged("@a")), "{contents:?}");
        }
        let in_act = format!("in part B:\n{}", damaged("@a"));
        assert_eq!(folder.run("act 5 3 @a:2"), refused(&in_act));
        assert_eq!(folder.saved_files(), ["@a"]);

        assert_eq!(folder.run("save @a 531").0, 0);
        assert_eq!(folder.run("check @a"), whole);
    }
    folder.put("@a", "531\r\n\r\n");
    assert_eq!(folder.run("check @a"), whole);
}

#[test]
fn a_file_that_is_cut_anywhere_is_never_another_pattern() {
    let folder = Folder::empty("cut");
    // Most of these begin with other patterns. The last has a space of two bytes.
    for pattern in ["531", "333333", "97531", "123456789", "b1", "5\u{a0}1"] {
        for ending in ["\n", "\r\n"] {
            let whole = format!("{pattern}{ending}").into_bytes();
            for size in 0..whole.len() {
                folder.put("@a", &whole[..size]);
                let found = folder.run("check @a");
                assert_eq!(found, refused(&damaged("@a")), "{pattern} cut to {size}");
            }
            folder.put("@a", whole);
            let found = folder.run("check @a");
            assert_eq!(found, folder.run_args(&["check", pattern]));
        }
    }
}

#[test]
fn a_file_is_used_just_when_it_has_one_line_of_throws_and_a_last_line_break() {
    let folder = Folder::empty("lines");
    // Each file is up to three of these lines. Any of them can be juggled after any other.
    let lines = ["", " \t\u{a0}", "531", " 4 4 1 "];
    let mut files: Vec<Vec<&str>> = Vec::new();
    for first in lines {
        files.push(vec![first]);
        for second in lines {
            files.push(vec![first, second]);
            files.extend(lines.map(|third| vec![first, second, third]));
        }
    }
    for file in files {
        let throws = file.iter().filter(|line| line.contains('1'));
        let expected = match throws.collect::<Vec<_>>()[..] {
            [pattern] => folder.run_args(&["check", pattern]),
            _ => refused(&damaged("@a")),
        };
        for between in [
            "\n", "\r\n", "\r", "\x0b", "\x0c", "\u{85}", "\u{2028}", "\u{2029}",
        ] {
            let text = file.join(between);
            folder.put("@a", format!("{text}\n"));
            assert_eq!(folder.run("check @a"), expected, "{text:?}");
            folder.put("@a", format!("{text} "));
            let unended = folder.run("check @a");
            assert_eq!(unended, refused(&damaged("@a")), "{text:?}");
        }
    }
}

#[test]
fn lists_the_patterns_that_she_can_use_and_then_names_the_others() {
    let folder = Folder::empty("list-damaged");
    folder.save("@a", "3");
    folder.save("@z", "51");
    folder.put("@b", "");
    folder.put("@c", "532\n");
    folder.put("@d", "531\n441\n");
    fs::create_dir(folder.file_of("@e")).unwrap();

    let others = [
        &damaged("@b"),
        "can't use @c: 532 can't be juggled: \
         the 3 on beat 2 and the 2 on beat 3 would land together\n",
        &damaged("@d"),
        "can't load @e: Is a directory (os error 21)\n",
    ];
    assert_eq!(
        folder.run("list"),
        (1, "@a 3\n@z 51\n".into(), others.concat())
    );
    assert_eq!(folder.run("check @c"), folder.run("check 532"));

    for name in ["@b", "@c", "@d"] {
        fs::remove_file(folder.file_of(name)).unwrap();
    }
    fs::remove_dir(folder.file_of("@e")).unwrap();
    assert_eq!(folder.run("list"), printed("@a 3\n@z 51\n"));
}

#[test]
fn a_name_is_listed_just_when_it_can_be_checked_whatever_is_beside_it() {
    let kinds: [fn(&Path) -> std::io::Result<()>; 9] = [
        |path| fs::write(path, "B 1\n"),
        |path| fs::write(path, "\r\nB 1\r\n \r\n"),
        |path| fs::write(path, "532\n"),
        |path| fs::write(path, "5,1\n"),
        |path| fs::write(path, "53"),
        |path| fs::write(path, "531\n441\n"),
        |path| fs::write(path, b"5\xff\n"),
        |path| fs::create_dir(path),
        |path| std::os::unix::fs::symlink("gone", path),
    ];
    for first in kinds {
        for second in kinds {
            let folder = Folder::empty("list-any");
            folder.put("@b", "B 1\n");
            first(&folder.file_of("@a")).unwrap();
            second(&folder.file_of("@c")).unwrap();
            let (usable, others): (Vec<_>, Vec<_>) = ["@a", "@b", "@c"]
                .into_iter()
                .partition(|name| folder.run_args(&["check", name]).0 == 0);

            let (code, listed, error) = folder.run("list");
            let lines = usable.iter().map(|name| format!("{name} B 1\n"));
            assert_eq!(listed, lines.collect::<String>());
            let named = error.match_indices('@').map(|(at, _)| &error[at..at + 2]);
            assert_eq!(named.collect::<Vec<_>>(), others);
            assert_eq!(error.lines().count(), others.len());
            assert_eq!(code, if others.is_empty() { 0 } else { 1 });
        }
    }
}
