//! Draws what the library returns as text.

use crate::Result;
use std::collections::HashMap;
use stet_siteswap::{write_throws, Routine, Unjugglable};

/// Keeps a diagram within 80 columns.
const BEATS_PER_LINE: usize = 36;

/// Writes the pattern, with a line under it for each collision that points to its throws.
pub fn collisions(problem: &Unjugglable) -> Result<String> {
    let mut text = format!("{} can't be juggled", write_throws(&problem.throws)?);
    for collision in &problem.collisions {
        let mut marks = vec![' '; problem.throws.len()];
        for throw in &collision.throws {
            marks[throw.at] = '^';
        }
        text += &format!("\n{} {collision}", String::from_iter(marks));
    }
    Ok(text)
}

/// Draws a column for each beat, and a row for each ball with its throws. Extra throws have a `+`.
pub fn routine(routine: &Routine) -> Result<String> {
    let throws = routine.throws()?;
    let digits = write_throws(&throws)?;
    let parts = [
        "A ".repeat(routine.opening.len()),
        "+ ".repeat(routine.way_in.throws.len()),
        "B ".repeat(routine.middle.len()),
        "+ ".repeat(routine.way_out.throws.len()),
        "A ".repeat(routine.closing.len()),
    ];
    let hands = ["R ", "L "].into_iter().cycle().take(throws.len());
    let mut rows = vec![
        ("pattern".to_string(), parts.concat()),
        ("hand".to_string(), hands.collect()),
        (
            "throw".to_string(),
            digits.chars().flat_map(|digit| [digit, ' ']).collect(),
        ),
    ];
    for (ball, flight) in flights(&throws, &digits).into_iter().enumerate() {
        rows.push((format!("ball {}", ball + 1), flight));
    }

    let mut text = String::new();
    for start in (0..throws.len()).step_by(BEATS_PER_LINE) {
        let end = throws.len().min(start + BEATS_PER_LINE);
        text.push('\n');
        for (label, row) in &rows {
            text += format!("{label:8}{}", &row[2 * start..2 * end]).trim_end();
            text.push('\n');
        }
    }
    Ok(text)
}

/// Follows each ball from its first throw, with two characters for each beat.
fn flights(throws: &[u8], digits: &str) -> Vec<String> {
    let mut flights: Vec<String> = Vec::new();
    let mut ball_landing_on = HashMap::new();
    for (beat, (&height, digit)) in throws.iter().zip(digits.chars()).enumerate() {
        let mut thrown = None;
        if height > 0 {
            let ball = ball_landing_on.remove(&beat).unwrap_or_else(|| {
                flights.push("  ".repeat(beat));
                flights.len() - 1
            });
            ball_landing_on.insert(beat + usize::from(height), ball);
            thrown = Some(ball);
        }
        for (ball, flight) in flights.iter_mut().enumerate() {
            flight.push(if thrown == Some(ball) { digit } else { '-' });
            flight.push('-');
        }
    }
    flights
}
