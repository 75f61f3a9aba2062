//! Draws what the library returns as text.

use crate::Result;
use stet_siteswap::{write_throws, Unjugglable};

/// Writes the pattern, with a line under it for each collision that points to its throws.
pub fn collisions(problem: &Unjugglable) -> Result<String> {
    let mut text = format!("{} can't be juggled", write_throws(&problem.throws)?);
    for collision in &problem.collisions {
        let mut marks = vec![' '; problem.throws.len()];
        for throw in &collision.throws {
            marks[throw.at] = '^';
        }
        text += &format!("\n{} {collision}", String::from_iter(marks));
    }
    Ok(text)
}
