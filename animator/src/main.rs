//! A small juggling animator, which calls the siteswap library. This file runs its commands.

mod arguments;
mod cues;
mod diagram;
mod layout;
mod output;
mod patterns;
mod saved;

use diagram::Diagram;
use output::print;
use std::error::Error;
use std::fmt::Display;
use std::io::{self, Write};
use std::process::ExitCode;
use stet_siteswap::{check_act, plan_act, plan_finished_act, plan_routine, Part};

type Result<T, E = Box<dyn Error>> = std::result::Result<T, E>;

const USAGE: &str = "\
usage: animator check PATTERN
       animator routine FIRST SECOND HIGHEST_THROW
       animator act HIGHEST_THROW PART PART...
       animator act HIGHEST_THROW PART PART... --finish THROW
       animator save @NAME PATTERN
       animator list
A pattern is siteswap, such as 531, or a saved @NAME.
An act has 2 to 26 parts. Each is a pattern, and may end with a colon and
1 to 999 rounds, as in 531:4 or @shower:6. A finish is one more throw,
of 1 to 35, after the last part.";

fn main() -> ExitCode {
    let args: Vec<String> = std::env::args_os()
        .skip(1)
        .map(|arg| arg.to_string_lossy().into_owned())
        .collect();
    let outcome = match args.iter().map(String::as_str).collect::<Vec<_>>()[..] {
        ["check", pattern] => check(pattern),
        ["routine", first, second, limit] => routine(first, second, limit),
        ["act", limit, ref rest @ ..] => act(limit, rest),
        ["save", name, pattern] => save(name, pattern),
        ["list"] => list(),
        _ => return fail(USAGE, 2),
    };
    match outcome {
        Ok(()) => ExitCode::SUCCESS,
        Err(error) => fail(error, 1),
    }
}

fn fail(message: impl Display, code: u8) -> ExitCode {
    // If this can't be printed either, the exit code is all that's left.
    let _ = writeln!(io::stderr(), "{message}");
    ExitCode::from(code)
}

fn check(text: &str) -> Result<()> {
    print(cues::pattern(&patterns::find(text)?)?)
}

fn routine(first: &str, second: &str, limit: &str) -> Result<()> {
    let (first, second) = (patterns::find(first)?, patterns::find(second)?);
    let routine = plan_routine(&first, &second, arguments::limit(limit)?)?;
    let cues = cues::routine(&first, &second, &routine)?;
    let diagram = Diagram::new(&layout::of_routine(&first, &second, &routine))?;
    print(format_args!("{cues}{diagram}"))
}

fn act(limit: &str, args: &[&str]) -> Result<()> {
    let limit = arguments::act_limit(limit)?;
    let (parts, finish) = arguments::split_at_finish(args);
    let (patterns, parts) = arguments::parts(parts)?;
    let parts: Vec<&Part> = parts.iter().collect();
    // Any reason to refuse the act itself comes before a finish that can't be read.
    check_act(&parts, limit)?;
    let (act, finish) = match arguments::finish(finish)? {
        None => (plan_act(&parts, limit)?, None),
        Some(height) => {
            let finished = plan_finished_act(&parts, limit, height)?;
            (finished.act, Some(finished.finish))
        }
    };
    let sections = layout::of_act(&patterns, &act, finish)?;
    let (cues, diagram) = (cues::act(&sections)?, Diagram::new(&sections)?);
    print(format_args!("{cues}{diagram}"))
}

fn save(name: &str, text: &str) -> Result<()> {
    let pattern = patterns::find(text)?;
    saved::save(name, &pattern.text()?)?;
    print(format!("saved {pattern} as {name}\n"))
}

/// Prints the patterns that she can use, and then fails with a line for each of the others.
fn list() -> Result<()> {
    let (mut lines, mut problems) = (String::new(), Vec::new());
    for name in saved::names()? {
        match patterns::load(&name) {
            Ok(usable) => lines += &format!("{name} {}\n", usable.text),
            Err(unusable) => problems.push(unusable.in_one_line(&name)),
        }
    }
    if let Err(error) = print(lines) {
        problems.push(error.to_string());
    }
    if problems.is_empty() {
        Ok(())
    } else {
        Err(problems.join("\n").into())
    }
}
