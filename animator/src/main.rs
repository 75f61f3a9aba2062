//! A small juggling animator, which calls the siteswap library.

mod cues;
mod diagram;
mod layout;
mod output;
mod patterns;
mod saved;

use diagram::Diagram;
use output::print;
use std::error::Error;
use std::fmt::Display;
use std::io::{self, Write};
use std::process::ExitCode;
use stet_siteswap::{
    check_part_count, part_letter, plan_act, plan_finished_act, plan_routine, Part, Pattern,
};

type Result<T, E = Box<dyn Error>> = std::result::Result<T, E>;

const USAGE: &str = "\
usage: animator check PATTERN
       animator routine FIRST SECOND HIGHEST_THROW
       animator act HIGHEST_THROW PART PART...
       animator act HIGHEST_THROW PART PART... --finish THROW
       animator save @NAME PATTERN
       animator list
A pattern is siteswap, such as 531, or a saved @NAME.
An act has 2 to 26 parts. Each is a pattern, and may end with a colon and
1 to 999 rounds, as in 531:4 or @shower:6. A finish is one more throw,
of 1 to 35, after the last part.";

fn main() -> ExitCode {
    let args: Vec<String> = std::env::args_os()
        .skip(1)
        .map(|arg| arg.to_string_lossy().into_owned())
        .collect();
    let outcome = match args.iter().map(String::as_str).collect::<Vec<_>>()[..] {
        ["check", pattern] => check(pattern),
        ["routine", first, second, limit] => routine(first, second, limit),
        ["act", limit, ref rest @ ..] => act(limit, rest),
        ["save", name, pattern] => save(name, pattern),
        ["list"] => list(),
        _ => return fail(USAGE, 2),
    };
    match outcome {
        Ok(()) => ExitCode::SUCCESS,
        Err(error) => fail(error, 1),
    }
}

fn fail(message: impl Display, code: u8) -> ExitCode {
    // If this can't be printed either, the exit code is all that's left.
    let _ = writeln!(io::stderr(), "{message}");
    ExitCode::from(code)
}

fn check(text: &str) -> Result<()> {
    print(cues::pattern(&patterns::find(text)?)?)
}

fn routine(first: &str, second: &str, limit: &str) -> Result<()> {
    let (first, second) = (patterns::find(first)?, patterns::find(second)?);
    let routine = plan_routine(&first, &second, parse_limit(limit, "")?)?;
    let cues = cues::routine(&first, &second, &routine)?;
    let diagram = Diagram::new(&layout::of_routine(&first, &second, &routine))?;
    print(format_args!("{cues}{diagram}"))
}

fn act(limit: &str, args: &[&str]) -> Result<()> {
    let limit = parse_limit(limit, ": it comes before the parts")?;
    let (texts, finish) = split_finish(args);
    check_part_count(texts.len())?;
    let (mut patterns, mut parts) = (Vec::new(), Vec::new());
    for (at, text) in texts.iter().enumerate() {
        // The letter has its own line, so that marks stay under the throws that collide.
        let letter = part_letter(at)?;
        let (pattern, part) =
            parse_part(text).map_err(|error| format!("in part {letter}:\n{error}"))?;
        patterns.push(pattern);
        parts.push(part);
    }
    let parts: Vec<&Part> = parts.iter().collect();
    let (act, finish) = match finish {
        None => (plan_act(&parts, limit)?, None),
        Some(Ok(finish)) => {
            let finished = plan_finished_act(&parts, limit, finish)?;
            (finished.act, Some(finished.finish))
        }
        Some(Err(refusal)) => {
            // Any reason to refuse the act itself comes first.
            plan_act(&parts, limit)?;
            return Err(refusal);
        }
    };
    let sections = layout::of_act(&patterns, &act, finish)?;
    let (cues, diagram) = (cues::act(&sections)?, Diagram::new(&sections)?);
    print(format_args!("{cues}{diagram}"))
}

fn save(name: &str, text: &str) -> Result<()> {
    let pattern = patterns::find(text)?;
    saved::save(name, &pattern.text()?)?;
    print(format!("saved {pattern} as {name}\n"))
}

/// Prints the patterns that she can use, and then fails with a line for each of the others.
fn list() -> Result<()> {
    let (mut lines, mut problems) = (String::new(), Vec::new());
    for name in saved::names()? {
        match patterns::load(&name) {
            Ok(usable) => lines += &format!("{name} {}\n", usable.text),
            Err(unusable) => problems.push(unusable.in_one_line(&name)),
        }
    }
    if let Err(error) = print(lines) {
        problems.push(error.to_string());
    }
    if problems.is_empty() {
        Ok(())
    } else {
        Err(problems.join("\n").into())
    }
}

/// Reads a whole number, or a throw's letter such as b for 11. It's `None` if it's too long for an
/// i64, and so is out of any range.
fn parse_height(text: &str, purpose: &str) -> Result<Option<i64>> {
    let letter = text.parse::<char>().ok().and_then(|c| c.to_digit(36));
    let digits = text.strip_prefix(['+', '-']).unwrap_or(text);
    if let Some(height) = letter {
        Ok(Some(height.into()))
    } else if !digits.is_empty() && digits.bytes().all(|byte| byte.is_ascii_digit()) {
        Ok(text.parse().ok())
    } else {
        Err(format!("can't read {text:?} as {purpose}: use a number such as 7").into())
    }
}

/// The library takes any limit, but one above 35 is likely to be a pattern in the wrong place. That
/// refusal ends with `hint`.
fn parse_limit(text: &str, hint: &str) -> Result<i64> {
    match parse_height(text, "the highest throw")? {
        Some(limit @ 0..=35) => Ok(limit),
        _ => Err(format!("the highest throw can be 0 to 35, and not {text}{hint}").into()),
    }
}

/// Leaves the range to the library, unless the number is too long to pass to it.
fn parse_finish(text: &str) -> Result<i64> {
    parse_height(text, "the finish")?
        .ok_or_else(|| format!("a finish can be a throw of 1 to 35, and not {text}").into())
}

/// Splits an act's parts from its finish, if she asked for one. That may be refused already.
fn split_finish<'a>(args: &'a [&'a str]) -> (&'a [&'a str], Option<Result<i64>>) {
    match args {
        [parts @ .., "--finish", throw] => (parts, Some(parse_finish(throw))),
        [parts @ .., "--finish"] => (parts, Some(Err("--finish needs a throw after it".into()))),
        parts => (parts, None),
    }
}

/// Reads a pattern or a saved name, and the count after it if there's a colon.
fn parse_part(text: &str) -> Result<(Pattern, Part)> {
    if text == "--finish" {
        return Err("--finish and its throw have to be the last two arguments".into());
    }
    let (pattern, rounds) = match text.split_once(':') {
        Some((pattern, count)) => (patterns::find(pattern)?, Some(parse_rounds(count)?)),
        None => (patterns::find(text)?, None),
    };
    let part = Part::new(&pattern, rounds)?;
    Ok((pattern, part))
}

/// Reads digits, and leaves it to the library to say whether they're too few rounds or too many.
fn parse_rounds(text: &str) -> Result<i64> {
    match text.parse() {
        Ok(rounds) if text.bytes().all(|byte| byte.is_ascii_digit()) => Ok(rounds),
        _ => Err(format!("can't read {text:?} as its rounds: use a number from 1 to 999").into()),
    }
}
