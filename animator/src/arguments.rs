//! Reads the highest throw, and an act's parts and finish.

use crate::{patterns, Result};
use std::error::Error;
use std::fmt;
use stet_siteswap::{check_part_count, finish_out_of_range, part_letter, Part, Pattern};

/// What she typed for the height of a throw.
enum Height {
    Number(i64),
    /// A whole number that doesn't fit an i64, and so is out of any range.
    TooLong,
    Unreadable,
}

/// Reads a whole number, or a throw's letter such as b for 11.
fn height(text: &str) -> Height {
    let letter = text.parse::<char>().ok().and_then(|c| c.to_digit(36));
    if let Some(height) = letter {
        Height::Number(height.into())
    } else if is_digits(text.strip_prefix(['+', '-']).unwrap_or(text)) {
        text.parse().map_or(Height::TooLong, Height::Number)
    } else {
        Height::Unreadable
    }
}

fn is_digits(text: &str) -> bool {
    !text.is_empty() && text.bytes().all(|byte| byte.is_ascii_digit())
}

fn unreadable_height(text: &str, purpose: &str) -> String {
    format!("can't read {text:?} as {purpose}: use a number such as 7")
}

/// Why a text isn't a highest throw.
#[derive(Debug)]
pub enum BadLimit {
    Unreadable(String),
    OutOfRange(String),
}

impl fmt::Display for BadLimit {
    fn fmt(&self, out: &mut fmt::Formatter) -> fmt::Result {
        match self {
            Self::Unreadable(text) => out.write_str(&unreadable_height(text, "the highest throw")),
            Self::OutOfRange(text) => {
                write!(out, "the highest throw can be 0 to 35, and not {text}")
            }
        }
    }
}

impl Error for BadLimit {}

/// The library takes any limit, but one above 35 is likely to be a pattern in the wrong place.
pub fn limit(text: &str) -> Result<i64, BadLimit> {
    match height(text) {
        Height::Number(limit @ 0..=35) => Ok(limit),
        Height::Number(_) | Height::TooLong => Err(BadLimit::OutOfRange(text.into())),
        Height::Unreadable => Err(BadLimit::Unreadable(text.into())),
    }
}

/// If she forgets an act's limit, her first part is read in its place, so this says where it goes.
pub fn act_limit(text: &str) -> Result<i64> {
    limit(text).map_err(|refusal| match refusal {
        BadLimit::OutOfRange(_) => format!("{refusal}: it comes before the parts").into(),
        BadLimit::Unreadable(_) => refusal.into(),
    })
}

/// Splits what follows an act's limit into the arguments for `parts` and those for `finish`.
pub fn split_at_finish<'a>(args: &'a [&'a str]) -> (&'a [&'a str], &'a [&'a str]) {
    match args {
        [parts @ .., "--finish", _] | [parts @ .., "--finish"] => args.split_at(parts.len()),
        parts => (parts, &[]),
    }
}

/// Reads `--finish THROW`, or no arguments. The library says whether a number is in range.
pub fn finish(args: &[&str]) -> Result<Option<i64>> {
    match args {
        [] => Ok(None),
        [_flag] => Err("--finish needs a throw after it".into()),
        [.., text] => match height(text) {
            Height::Number(height) => Ok(Some(height)),
            Height::TooLong => Err(finish_out_of_range(text)?.into()),
            Height::Unreadable => Err(unreadable_height(text, "the finish").into()),
        },
    }
}

/// Reads an act's parts. Each one's pattern is returned too, since a `Part` doesn't give it back.
pub fn parts(texts: &[&str]) -> Result<(Vec<Pattern>, Vec<Part>)> {
    check_part_count(texts.len())?;
    let named = texts.iter().enumerate().map(|(at, text)| {
        // The letter has its own line, so that marks stay under the throws that collide.
        let letter = part_letter(at)?;
        part(text).map_err(|error| format!("in part {letter}:\n{error}").into())
    });
    named.collect()
}

/// Reads a pattern or a saved name, and the count after it if there's a colon.
fn part(text: &str) -> Result<(Pattern, Part)> {
    if text == "--finish" {
        return Err("--finish and its throw have to be the last two arguments".into());
    }
    let (pattern, rounds) = match text.split_once(':') {
        Some((pattern, count)) => (patterns::find(pattern)?, Some(rounds(count)?)),
        None => (patterns::find(text)?, None),
    };
    let part = Part::new(&pattern, rounds)?;
    Ok((pattern, part))
}

/// Reads digits, and leaves it to the library to say whether they're too few rounds or too many.
fn rounds(text: &str) -> Result<i64> {
    match text.parse() {
        Ok(rounds) if is_digits(text) => Ok(rounds),
        _ => Err(format!("can't read {text:?} as its rounds: use a number from 1 to 999").into()),
    }
}
