//! Checks the marks under a pattern that can't be juggled, without asking the library.

mod common;

use common::{refused, run, run_args};

/// The groups of throws that share a beat. A 0 holds its own beat, which has to stay empty.
fn groups(pattern: &str) -> Vec<Vec<usize>> {
    let mut arrivals = vec![Vec::new(); pattern.len()];
    for (at, digit) in pattern.chars().enumerate() {
        let height = digit.to_digit(36).unwrap() as usize;
        arrivals[(at + height) % pattern.len()].push(at);
    }
    arrivals.retain(|group| group.len() > 1);
    arrivals
}

/// The marks, after the excerpt that they're under if the pattern is too long for the screen.
fn marks_for(pattern: &str, group: &[usize]) -> String {
    let mark = |at| if group.contains(&at) { '^' } else { ' ' };
    if pattern.len() <= 80 {
        return (0..pattern.len()).map(mark).collect();
    }
    let height = |at: usize| usize::from_str_radix(&pattern[at..=at], 36).unwrap();
    let earliest = *group.iter().max_by_key(|&&at| height(at)).unwrap();
    let beats = (0..pattern.len())
        .cycle()
        .skip(earliest)
        .take(height(earliest) + 1);
    let excerpt: String = beats.clone().map(|at| &pattern[at..=at]).collect();
    format!(
        "...{excerpt}...\n   {}",
        beats.map(mark).collect::<String>()
    )
}

fn line_for(pattern: &str, group: &[usize]) -> String {
    let marks = marks_for(pattern, group);
    let name = |&at: &usize| format!("the {} on beat {}", &pattern[at..=at], at + 1);
    let names = group.iter().map(name);
    let (gaps, balls): (Vec<_>, Vec<_>) = names.partition(|name| name.starts_with("the 0"));
    let balls = match balls.split_last().unwrap() {
        (only, []) => only.clone(),
        (last, others) => format!("{} and {last}", others.join(", ")),
    };
    match gaps.first() {
        Some(gap) => format!("{marks} {balls} would land on {gap}, which needs an empty hand\n"),
        None => format!("{marks} {balls} would land together\n"),
    }
}

fn assert_marks(pattern: &str) {
    let (code, _, error) = run_args(&["check", pattern]);
    let groups = groups(pattern);
    if groups.is_empty() {
        assert_eq!((code, error.as_str()), (0, ""), "{pattern}");
    } else {
        let lines: String = groups.iter().map(|it| line_for(pattern, it)).collect();
        let expected = format!("{pattern} can't be juggled\n{lines}");
        assert_eq!((code, error), (1, expected));
    }
}

#[test]
fn points_to_the_throws_that_collide() {
    let expected = "\
4343 can't be juggled
^^   the 4 on beat 1 and the 3 on beat 2 would land together
  ^^ the 4 on beat 3 and the 3 on beat 4 would land together
";
    assert_eq!(run_args(&["check", "4 3 4 3"]), refused(expected));
}

#[test]
fn points_to_a_0_that_a_ball_would_land_on() {
    let expected = "\
510 can't be juggled
^^^ the 5 on beat 1 and the 1 on beat 2 would land on the 0 on beat 3, which needs an empty hand
";
    let refusal = refused(expected);
    assert_eq!(run("check 510"), refusal);
    assert_eq!(run("routine 510 2 5"), refusal);
    assert_eq!(run_args(&["routine", "2", " 5 1 0", "5"]), refusal);
}

#[test]
fn marks_just_the_collisions_of_every_small_pattern() {
    let mut patterns = vec![String::new()];
    for _ in 0..4 {
        let longer =
            |start: &String| ['0', '1', '2', '3', 'b'].map(|last| format!("{start}{last}"));
        patterns = patterns.iter().flat_map(longer).collect();
        patterns.iter().for_each(|pattern| assert_marks(pattern));
    }
}

#[test]
fn marks_the_collisions_of_long_patterns() {
    assert_marks("zyxwvutsrqponmlkjihgfedcba9876543210");
    assert_marks(&format!("0{}z", "3".repeat(300)));
    assert_marks(&"4300".repeat(100));
    (79..=120).for_each(|size| assert_marks(&jumbled(size)));
}

#[test]
fn an_excerpt_goes_round_the_end_of_a_long_pattern() {
    let pattern = format!("{}5", "3".repeat(99));
    let expected = format!(
        "\
{pattern} can't be juggled
...533333...
   ^ ^    the 3 on beat 2 and the 5 on beat 100 would land together
"
    );
    assert_eq!(run_args(&["check", &pattern]), refused(&expected));
}

#[test]
fn a_long_pattern_gets_a_refusal_in_proportion() {
    let (code, _, error) = run_args(&["check", &"43".repeat(5000)]);
    assert_eq!(code, 1);
    assert_eq!(error.matches("would land together").count(), 5000);
    assert!(error.len() < 1_000_000, "{} bytes", error.len());
}

/// Throws from 0 to z in no order, which are the same on every run.
fn jumbled(size: usize) -> String {
    let mut state = size as u32;
    let mut next = || {
        state = state.wrapping_mul(1_664_525).wrapping_add(1_013_904_223);
        char::from_digit((state >> 16) % 36, 36).unwrap()
    };
    (0..size).map(|_| next()).collect()
}

#[test]
fn marks_fit_the_screen_and_sit_under_their_throws_at_any_length() {
    for pattern in (5..=200).chain([3000]).map(jumbled) {
        let (_, _, error) = run_args(&["check", &pattern]);
        let mut groups = groups(&pattern).into_iter();
        let mut above = "";
        for line in error.lines() {
            let Some((marks, _)) = line.split_once(" the ") else {
                above = line;
                continue;
            };
            assert!(marks.len() <= 80, "{} throws: too wide", pattern.len());
            let marked = marks.match_indices('^').map(|(at, _)| &above[at..=at]);
            let group = groups.next().unwrap();
            let colliding = group.iter().map(|&at| &pattern[at..=at]);
            let mut both: [Vec<&str>; 2] = [marked.collect(), colliding.collect()];
            both.iter_mut().for_each(|throws| throws.sort());
            assert_eq!(both[0], both[1], "{pattern}");
        }
        assert_eq!(groups.next(), None, "{pattern}");
        assert!(error.len() <= 100 * pattern.len(), "{pattern}");
    }
}
