//! Saved files that were cut short or edited by hand.

mod common;

use common::{empty_folder, printed, refused, run_in, saved_files};
use std::fs;
use std::path::Path;

fn put(folder: &Path, name: &str, contents: impl AsRef<[u8]>) {
    fs::create_dir_all(folder.join("saved-patterns")).unwrap();
    fs::write(folder.join("saved-patterns").join(name), contents).unwrap();
}

fn damaged(name: &str) -> String {
    format!(
        "{name} is damaged, so save it again: \
         its file needs just one line of throws, ending with a line break\n"
    )
}

#[test]
fn every_command_refuses_a_damaged_file_until_it_is_saved_again() {
    let folder = empty_folder("damaged");
    let here = |line: &str| run_in(&folder, &line.split(' ').collect::<Vec<_>>());
    let whole = printed("531: 3 balls, highest throw 5\n");
    for contents in ["5", "", "53", "531", "531\n441\n"] {
        put(&folder, "@a", contents);
        for line in ["check @a", "routine 3 @a 5", "save @b @a"] {
            assert_eq!(here(line), refused(&damaged("@a")), "{contents:?}");
        }
        let in_act = format!("in part B:\n{}", damaged("@a"));
        assert_eq!(here("act 5 3 @a:2"), refused(&in_act));
        assert_eq!(saved_files(&folder), ["@a"]);

        assert_eq!(here("save @a 531").0, 0);
        assert_eq!(here("check @a"), whole);
    }
    put(&folder, "@a", "531\r\n\r\n");
    assert_eq!(here("check @a"), whole);
}
