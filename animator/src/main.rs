//! A small juggling animator, which calls the siteswap library.

mod diagram;

use std::error::Error;
use std::process::ExitCode;
use stet_siteswap::{stet, Pattern, PatternParseFailure};

type Result<T> = std::result::Result<T, Box<dyn Error>>;

const USAGE: &str = "\
usage: animator check PATTERN";

fn main() -> ExitCode {
    let args: Vec<String> = std::env::args_os()
        .skip(1)
        .map(|arg| arg.to_string_lossy().into_owned())
        .collect();
    let outcome = match args.iter().map(String::as_str).collect::<Vec<_>>()[..] {
        ["check", pattern] => check(pattern),
        _ => {
            eprintln!("{USAGE}");
            return ExitCode::from(2);
        }
    };
    match outcome {
        Ok(report) => {
            print!("{report}");
            ExitCode::SUCCESS
        }
        Err(error) => {
            eprintln!("{error}");
            ExitCode::FAILURE
        }
    }
}

fn check(text: &str) -> Result<String> {
    Ok(format!("{}\n", summary(&parse(text)?)?))
}

fn summary(pattern: &Pattern) -> Result<String> {
    let balls = pattern.balls()?;
    let noun = if balls == 1 { "ball" } else { "balls" };
    let highest = pattern.highest_throw()?;
    Ok(format!(
        "{pattern}: {balls} {noun}, highest throw {highest}"
    ))
}

fn parse(text: &str) -> Result<Pattern> {
    match Pattern::parse(text) {
        Ok(pattern) => Ok(pattern),
        Err(stet::Error::Failed(PatternParseFailure::Unjugglable(problem))) => {
            Err(diagram::collisions(&problem)?.into())
        }
        Err(error) => Err(format!("can't read {text:?}: {error}").into()),
    }
}
