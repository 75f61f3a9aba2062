//! Puts a pattern, a routine or an act into words.

use crate::layout::{hand, Section};
use crate::Result;
use stet_siteswap::{write_throws, Pattern, Routine, Transition};

pub fn pattern(pattern: &Pattern) -> Result<String> {
    let balls = counted(pattern.balls()?, "ball");
    let highest = pattern.highest_throw()?;
    Ok(format!("{pattern}: {balls}, highest throw {highest}\n"))
}

pub fn routine(first: &Pattern, second: &Pattern, routine: &Routine) -> Result<String> {
    let way_in = directions(&routine.way_in, 'A', 'B')?;
    let way_out = directions(&routine.way_out, 'B', 'A')?;
    Ok(format!(
        "A is {first}, and B is {second}.\nWay in:  {way_in}\nWay out: {way_out}\n"
    ))
}

/// An act's cue sheet, which has a line for each section and then the total.
pub fn act(sections: &[Section]) -> Result<String> {
    let (mut text, mut beat) = (String::new(), 0);
    for section in sections {
        text += &cue(section, beat)?;
        beat += section.throws().len();
    }
    Ok(format!("{text}{} in all\n", counted(beat, "beat")))
}

/// The line for a section that starts on this beat.
fn cue(section: &Section, beat: usize) -> Result<String> {
    let start = beat_and_hand(beat);
    Ok(match *section {
        Section::Stretch {
            letter,
            pattern,
            throws,
        } => {
            let length = counted(throws.len(), "beat");
            format!("{letter}: {pattern} for {length}, from {start}\n")
        }
        Section::Transition { from, to, way } => {
            format!("{from} to {to}: {}\n", directions(way, from, to)?)
        }
        Section::Finish { height } => {
            let throw = write_throws(&[height])?;
            let caught = beat_and_hand(beat + usize::from(height));
            format!("Finish: throw {throw} on {start}, caught on {caught}\n")
        }
    })
}

fn directions(way: &Transition, from: char, to: char) -> Result<String> {
    let (exit, entry) = (way.exit + 1, way.entry + 1);
    let throws = if way.throws.is_empty() {
        "no extra throws".to_string()
    } else {
        format!("throw {}", write_throws(&way.throws)?)
    };
    Ok(format!(
        "{throws} (leave {from} before its beat {exit}, enter {to} at its beat {entry})"
    ))
}

/// Names a beat that's counted from 0, as in "beat 1 (R)".
fn beat_and_hand(beat: usize) -> String {
    format!("beat {} ({})", beat + 1, char::from(hand(beat)))
}

fn counted(count: usize, noun: &str) -> String {
    format!("{count} {noun}{}", if count == 1 { "" } else { "s" })
}
