//! Lays out a routine or an act in the order that it's thrown, for its cues and its diagram.

use crate::Result;
use std::slice;
use stet_siteswap::{part_letter, Act, Pattern, Routine, Transition};

/// Some beats in a row. Each section starts on the beat after the one before it ends.
pub enum Section<'a> {
    /// A pattern's own throws.
    Stretch {
        letter: char,
        pattern: &'a Pattern,
        throws: &'a [u8],
    },
    /// The way between the patterns with these letters, which may have no throws.
    Transition {
        from: char,
        to: char,
        way: &'a Transition,
    },
    Finish {
        height: u8,
    },
}

impl Section<'_> {
    pub fn throws(&self) -> &[u8] {
        match self {
            Self::Stretch { throws, .. } => throws,
            Self::Transition { way, .. } => &way.throws,
            Self::Finish { height } => slice::from_ref(height),
        }
    }
}

pub fn of_routine<'a>(
    first: &'a Pattern,
    second: &'a Pattern,
    routine: &'a Routine,
) -> [Section<'a>; 5] {
    let stretch = |letter, pattern, throws| Section::Stretch {
        letter,
        pattern,
        throws,
    };
    let transition = |from, to, way| Section::Transition { from, to, way };
    [
        stretch('A', first, &routine.opening),
        transition('A', 'B', &routine.way_in),
        stretch('B', second, &routine.middle),
        transition('B', 'A', &routine.way_out),
        stretch('A', first, &routine.closing),
    ]
}

/// `patterns` has the pattern of each of the act's parts.
pub fn of_act<'a>(
    patterns: &'a [Pattern],
    act: &'a Act,
    finish: Option<u8>,
) -> Result<Vec<Section<'a>>> {
    let mut sections = Vec::new();
    for (at, (pattern, throws)) in patterns.iter().zip(&act.stretches).enumerate() {
        let letter = part_letter(at)?;
        sections.push(Section::Stretch {
            letter,
            pattern,
            throws,
        });
        if let Some(way) = act.transitions.get(at) {
            let (from, to) = (letter, part_letter(at + 1)?);
            sections.push(Section::Transition { from, to, way });
        }
    }
    sections.extend(finish.map(|height| Section::Finish { height }));
    Ok(sections)
}

/// The letter of the hand that throws on a beat. The right hand starts, on beat 0.
pub fn hand(beat: usize) -> u8 {
    b"RL"[beat % 2]
}
