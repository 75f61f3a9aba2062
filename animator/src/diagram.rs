//! Draws what the library returns as text.

use crate::Result;
use std::collections::HashMap;
use stet_siteswap::{part_letter, write_throws, Act, Collision, Routine, Unjugglable};

/// Keeps a diagram within 80 columns.
const BEATS_PER_LINE: usize = 36;

/// In a longer pattern than this, a mark could be off the screen.
const WIDEST_PATTERN: usize = 80;

/// Writes the pattern, with a line under it for each collision that points to its throws.
pub fn collisions(problem: &Unjugglable) -> Result<String> {
    let digits = write_throws(&problem.throws)?;
    let mut text = format!("{digits} can't be juggled");
    for collision in &problem.collisions {
        let pointers = if digits.len() <= WIDEST_PATTERN {
            marks(digits.len(), collision.throws.iter().map(|throw| throw.at))
        } else {
            marked_excerpt(&digits, collision)
        };
        text += &format!("\n{pointers} {collision}");
    }
    Ok(text)
}

/// Writes the beats from a collision's earliest throw to its landing, with marks under them. They
/// may go round the end of the pattern, which has to be longer than any throw.
fn marked_excerpt(digits: &str, collision: &Collision) -> String {
    let heights = collision.throws.iter().map(|it| usize::from(it.height));
    let highest = heights.clone().max().expect("a collision has throws");
    let start = collision.beat + digits.len() - highest;
    let excerpt: String = (start..=start + highest)
        .map(|beat| char::from(digits.as_bytes()[beat % digits.len()]))
        .collect();
    let marks = marks(excerpt.len(), heights.map(|height| highest - height));
    format!("...{excerpt}...\n   {marks}")
}

fn marks(width: usize, columns: impl Iterator<Item = usize>) -> String {
    let mut marks = vec![' '; width];
    for column in columns {
        marks[column] = '^';
    }
    String::from_iter(marks)
}

pub fn routine(routine: &Routine) -> Result<String> {
    let parts = [
        "A ".repeat(routine.opening.len()),
        "+ ".repeat(routine.way_in.throws.len()),
        "B ".repeat(routine.middle.len()),
        "+ ".repeat(routine.way_out.throws.len()),
        "A ".repeat(routine.closing.len()),
    ];
    beats(parts.concat(), &routine.throws()?)
}

pub fn act(act: &Act) -> Result<String> {
    let mut parts = String::new();
    for (at, stretch) in act.stretches.iter().enumerate() {
        parts += &format!("{} ", part_letter(at)?).repeat(stretch.len());
        if let Some(way) = act.transitions.get(at) {
            parts += &"+ ".repeat(way.throws.len());
        }
    }
    beats(parts, &act.throws()?)
}

/// Draws a column for each beat, and a row for each ball that's thrown. `parts` is the top row, with
/// a pattern's letter for each of its throws and a `+` for each extra one.
fn beats(parts: String, throws: &[u8]) -> Result<String> {
    let digits = write_throws(throws)?;
    let hands = ["R ", "L "].into_iter().cycle().take(throws.len());
    let mut rows = vec![
        ("pattern".to_string(), parts),
        ("hand".to_string(), hands.collect()),
        (
            "throw".to_string(),
            digits.chars().flat_map(|digit| [digit, ' ']).collect(),
        ),
    ];
    for (ball, flight) in flights(throws, &digits).into_iter().enumerate() {
        rows.push((format!("ball {}", ball + 1), flight));
    }

    let mut text = String::new();
    for start in (0..throws.len()).step_by(BEATS_PER_LINE) {
        let end = throws.len().min(start + BEATS_PER_LINE);
        text.push('\n');
        for (label, row) in &rows {
            text += format!("{label:8}{}", &row[2 * start..2 * end]).trim_end();
            text.push('\n');
        }
    }
    Ok(text)
}

/// Follows each ball from its first throw, with two characters for each beat.
fn flights(throws: &[u8], digits: &str) -> Vec<String> {
    let mut flights: Vec<String> = Vec::new();
    let mut ball_landing_on = HashMap::new();
    for (beat, (&height, digit)) in throws.iter().zip(digits.chars()).enumerate() {
        let mut thrown = None;
        if height > 0 {
            let ball = ball_landing_on.remove(&beat).unwrap_or_else(|| {
                flights.push("  ".repeat(beat));
                flights.len() - 1
            });
            ball_landing_on.insert(beat + usize::from(height), ball);
            thrown = Some(ball);
        }
        for (ball, flight) in flights.iter_mut().enumerate() {
            flight.push(if thrown == Some(ball) { digit } else { '-' });
            flight.push('-');
        }
    }
    flights
}
