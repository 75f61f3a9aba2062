//! Gets the pattern that she typed or saved, and explains one that can't be used.

use crate::{diagram, saved, Result};
use std::error::Error;
use stet_siteswap::{stet, Pattern, PatternParseFailure};

/// A pattern that can be juggled, with the text that it was read from.
pub struct Usable {
    pub text: String,
    pub pattern: Pattern,
}

pub enum Unusable {
    /// No line of throws could be loaded. The message names the file.
    File(Box<dyn Error>),
    /// The library refused this text.
    Throws {
        text: String,
        problem: stet::Error<PatternParseFailure>,
    },
}

/// Loads a saved name from the disk, and takes any other argument as siteswap.
pub fn find(argument: &str) -> Result<Pattern> {
    let found = if saved::is_name(argument) {
        load(argument)
    } else {
        parse(argument.to_string())
    };
    match found {
        Ok(usable) => Ok(usable.pattern),
        Err(unusable) => Err(unusable.in_full()?.into()),
    }
}

/// A saved file may have been edited by hand, so it's checked each time that it's loaded.
pub fn load(name: &str) -> Result<Usable, Unusable> {
    parse(saved::load(name).map_err(Unusable::File)?)
}

fn parse(text: String) -> Result<Usable, Unusable> {
    match Pattern::parse(&text) {
        Ok(pattern) => Ok(Usable { text, pattern }),
        Err(problem) => Err(Unusable::Throws { text, problem }),
    }
}

impl Unusable {
    /// The reason, with marks under any throws that collide.
    fn in_full(&self) -> Result<String> {
        match self {
            Self::File(error) => Ok(error.to_string()),
            Self::Throws { text, problem } => match problem {
                stet::Error::Failed(PatternParseFailure::Unjugglable(pattern)) => {
                    diagram::collisions(pattern)
                }
                _ => Ok(format!("can't read {text:?}: {problem}")),
            },
        }
    }

    /// The reason for a saved pattern, in one line that names it.
    pub fn in_one_line(&self, name: &str) -> String {
        match self {
            Self::File(error) => error.to_string(),
            Self::Throws { problem, .. } => format!("can't use {name}: {problem}"),
        }
    }
}
