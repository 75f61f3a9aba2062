//! Draws what the library returns as text.

use crate::layout::{hand, Section};
use crate::Result;
use std::collections::HashMap;
use std::fmt;
use stet_siteswap::{write_throws, Collision, Unjugglable};

/// Keeps a diagram within 80 columns.
const BEATS_PER_LINE: usize = 36;

/// In a longer pattern than this, a mark could be off the screen.
const WIDEST_PATTERN: usize = 80;

/// Writes the pattern, with a line under it for each collision that points to its throws.
pub fn collisions(problem: &Unjugglable) -> Result<String> {
    let digits = write_throws(&problem.throws)?;
    let mut text = format!("{digits} can't be juggled");
    for collision in &problem.collisions {
        let pointers = if digits.len() <= WIDEST_PATTERN {
            marks(digits.len(), collision.throws.iter().map(|throw| throw.at))
        } else {
            marked_excerpt(&digits, collision)
        };
        text += &format!("\n{pointers} {collision}");
    }
    Ok(text)
}

/// Writes the beats from a collision's earliest throw to its landing, with marks under them. They
/// may go round the end of the pattern, which has to be longer than any throw.
fn marked_excerpt(digits: &str, collision: &Collision) -> String {
    let heights = collision.throws.iter().map(|it| usize::from(it.height));
    let highest = heights.clone().max().expect("a collision has throws");
    let start = collision.beat + digits.len() - highest;
    let excerpt: String = (start..=start + highest)
        .map(|beat| char::from(digits.as_bytes()[beat % digits.len()]))
        .collect();
    let marks = marks(excerpt.len(), heights.map(|height| highest - height));
    format!("...{excerpt}...\n   {marks}")
}

fn marks(width: usize, columns: impl Iterator<Item = usize>) -> String {
    let mut marks = vec![' '; width];
    for column in columns {
        marks[column] = '^';
    }
    String::from_iter(marks)
}

/// A column for each beat, and a row for each ball that's thrown. It's drawn as it's printed, since
/// the text for a long act wouldn't fit in memory.
pub struct Diagram {
    /// For each beat, its pattern's letter, a `+` for an extra throw or a `!` for the finish.
    symbols: String,
    digits: String,
    /// The ball that's thrown on each beat. There are at most 35.
    balls: Vec<Option<u8>>,
    /// The beat on which each ball is first thrown.
    firsts: Vec<usize>,
}

impl Diagram {
    /// Follows each ball from its first throw.
    pub fn new(sections: &[Section]) -> Result<Self> {
        let symbols = sections.iter().map(symbols_of).collect();
        let throws = sections
            .iter()
            .map(Section::throws)
            .collect::<Vec<_>>()
            .concat();
        let (mut balls, mut firsts) = (vec![None; throws.len()], Vec::new());
        let mut ball_landing_on = HashMap::new();
        for (beat, &height) in throws.iter().enumerate() {
            if height > 0 {
                let ball = ball_landing_on.remove(&beat).unwrap_or_else(|| {
                    firsts.push(beat);
                    firsts.len() - 1
                });
                ball_landing_on.insert(beat + usize::from(height), ball);
                balls[beat] = Some(u8::try_from(ball)?);
            }
        }
        let digits = write_throws(&throws)?;
        Ok(Self {
            symbols,
            digits,
            balls,
            firsts,
        })
    }
}

fn symbols_of(section: &Section) -> String {
    let symbol = match *section {
        Section::Stretch { letter, .. } => letter,
        Section::Transition { .. } => '+',
        Section::Finish { .. } => '!',
    };
    symbol.to_string().repeat(section.throws().len())
}

impl fmt::Display for Diagram {
    fn fmt(&self, out: &mut fmt::Formatter) -> fmt::Result {
        let (symbols, digits) = (self.symbols.as_bytes(), self.digits.as_bytes());
        for start in (0..digits.len()).step_by(BEATS_PER_LINE) {
            let beats = start..digits.len().min(start + BEATS_PER_LINE);
            writeln!(out)?;
            row(
                out,
                "pattern",
                beats.clone().map(|beat| [symbols[beat], b' ']),
            )?;
            row(out, "hand", beats.clone().map(|beat| [hand(beat), b' ']))?;
            row(out, "throw", beats.clone().map(|beat| [digits[beat], b' ']))?;
            for (ball, &first) in (0..).zip(&self.firsts) {
                let flight = beats.clone().map(|beat| match self.balls[beat] {
                    Some(thrown) if thrown == ball => [digits[beat], b'-'],
                    _ if beat < first => *b"  ",
                    _ => *b"--",
                });
                row(out, &format!("ball {}", ball + 1), flight)?;
            }
        }
        Ok(())
    }
}

/// Writes one line of a diagram, with two characters for each beat.
fn row(out: &mut fmt::Formatter, label: &str, cells: impl Iterator<Item = [u8; 2]>) -> fmt::Result {
    let mut line = format!("{label:8}");
    line.extend(cells.flatten().map(char::from));
    writeln!(out, "{}", line.trim_end())
}
