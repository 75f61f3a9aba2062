//! The juggler's saved patterns. Each has its own file, so saving one can't harm another.

use crate::Result;
use std::fs::{self, File, Metadata};
use std::io::{self, ErrorKind, Write};
use std::os::unix::fs::{fchown, MetadataExt, OpenOptionsExt};
use std::path::{Path, PathBuf};

const FOLDER: &str = "saved-patterns";

/// Any of these starts a new line in some editor, though the library would take it for a space.
const LINE_BREAKS: [char; 7] = ['\n', '\r', '\x0b', '\x0c', '\u{85}', '\u{2028}', '\u{2029}'];

/// Names begin with @, since a word such as "shower" would also be siteswap.
pub fn is_name(text: &str) -> bool {
    text.starts_with('@')
}

/// Capitals are left out because some disks would take two spellings for one file.
fn is_valid_name(name: &str) -> bool {
    let is_allowed = |c| matches!(c, 'a'..='z' | '0'..='9' | '-');
    name.strip_prefix('@')
        .is_some_and(|word| !word.is_empty() && word.chars().all(is_allowed))
}

fn path_of(name: &str) -> Result<PathBuf> {
    if !is_valid_name(name) {
        return Err(format!("{name:?} isn't a name: use @ and then a to z, 0 to 9 or -").into());
    }
    Ok(Path::new(FOLDER).join(name))
}

pub fn save(name: &str, notation: &str) -> Result<()> {
    replace_file(&path_of(name)?, notation)
        .map_err(|error| format!("can't save {name}: {error}"))?;
    // The folder may be new too, even if this save wasn't the one that made it.
    sync_folder(".")
        .and_then(|()| sync_folder(FOLDER))
        .map_err(|error| format!("{name} is saved, but a power cut could undo it: {error}").into())
}

/// Makes a folder's entries survive a power cut, unless the system has no way to do that for it.
fn sync_folder(folder: &str) -> io::Result<()> {
    use ErrorKind::{InvalidInput, PermissionDenied, Unsupported};
    match File::open(folder).and_then(|folder| folder.sync_all()) {
        Err(error) if matches!(error.kind(), InvalidInput | PermissionDenied | Unsupported) => {
            Ok(())
        }
        outcome => outcome,
    }
}

/// Writes a draft and renames it, so that the file is never half written.
fn replace_file(path: &Path, line: &str) -> io::Result<()> {
    fs::create_dir_all(FOLDER)?;
    let old = file_at(path)?;
    // Until it has the old file's permissions, nobody else may open the draft.
    let (draft, mut file) = new_draft(if old.is_some() { 0o600 } else { 0o666 })?;
    let replaced = writeln!(file, "{line}")
        .and_then(|()| old.map_or(Ok(()), |old| copy_permissions(&old, &file)))
        .and_then(|()| file.sync_all())
        .and_then(|()| fs::rename(&draft, path));
    if replaced.is_err() {
        // The first error is the one to report, and a draft that stays does no harm.
        let _ = fs::remove_file(draft);
    }
    replaced
}

/// Describes the file that a save would replace. A broken link has none.
fn file_at(path: &Path) -> io::Result<Option<Metadata>> {
    match fs::metadata(path) {
        Ok(found) => Ok(found.is_file().then_some(found)),
        Err(error) if error.kind() == ErrorKind::NotFound || path.is_symlink() => Ok(None),
        Err(error) => Err(error),
    }
}

fn copy_permissions(old: &Metadata, draft: &File) -> io::Result<()> {
    // The same mode means something else for another group or owner. But she can only choose one of
    // her own groups, and only root can choose the owner, so neither of these stops a save.
    let _ = fchown(draft, None, Some(old.gid()));
    let _ = fchown(draft, Some(old.uid()), None);
    // Some disks give every file one mode, and refuse to set it.
    if draft.metadata()?.permissions() != old.permissions() {
        draft.set_permissions(old.permissions())?;
    }
    Ok(())
}

/// Creates a file that no other save is using, with `mode` less her umask.
fn new_draft(mode: u32) -> io::Result<(PathBuf, File)> {
    let mut options = File::options();
    options.write(true).create_new(true).mode(mode);
    let mut number = 0_u64;
    loop {
        let draft = Path::new(FOLDER).join(format!(".draft-{number}"));
        match options.open(&draft) {
            Err(error) if error.kind() == ErrorKind::AlreadyExists => number += 1,
            created => return Ok((draft, created?)),
        }
    }
}

/// Returns a saved file's one line of throws. Only its last line break shows that it's all there.
pub fn load(name: &str) -> Result<String> {
    let unreadable = |error: io::Error| match error.kind() {
        ErrorKind::NotFound => format!("no pattern is saved as {name}"),
        _ => format!("can't load {name}: {error}"),
    };
    let bytes = fs::read(path_of(name)?).map_err(unreadable)?;
    // This comes before decoding, since a cut may fall inside a character.
    if bytes.ends_with(b"\n") {
        let text = io::read_to_string(&bytes[..]).map_err(unreadable)?;
        let lines = text.split(LINE_BREAKS).map(str::trim_end);
        if let [line] = lines.filter(|line| !line.is_empty()).collect::<Vec<_>>()[..] {
            return Ok(line.to_string());
        }
    }
    let rule = "its file needs just one line of throws, ending with a line break";
    Err(format!("{name} is damaged, so save it again: {rule}").into())
}

/// Returns the saved names, in order.
pub fn names() -> Result<Vec<String>> {
    let entries = match fs::read_dir(FOLDER) {
        Ok(entries) => entries,
        Err(error) if error.kind() == ErrorKind::NotFound => return Ok(Vec::new()),
        Err(error) => return Err(format!("can't list {FOLDER}: {error}").into()),
    };
    let mut names = Vec::new();
    for entry in entries {
        names.push(entry?.file_name().to_string_lossy().into_owned());
    }
    names.retain(|name| is_valid_name(name));
    names.sort();
    Ok(names)
}
