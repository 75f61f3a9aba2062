//! Reads the animator's diagrams back as a juggler would, and compares them with the routine or
//! the act that the library planned.

mod common;

use common::run_args;
use stet_siteswap::{plan_act, plan_routine, Part, Pattern, Routine, Transition};

const DIGITS: &str = "0123456789abcdefghijklmnopqrstuvwxyz";

/// The patterns of a family have the same number of balls.
const FAMILIES: [&str; 8] = [
    "0 00",
    "1 20 0040 0000000000000000000000000000000000z",
    "2 31 303 006 00000c",
    "3 51 15 414 531 504 900 56400 000000l",
    "5 91 97531 123456789 z000000",
    "i z1 1z",
    "y zx",
    "z zz",
];

fn written(throws: &[u8]) -> String {
    let digit = |&height| char::from(DIGITS.as_bytes()[usize::from(height)]);
    throws.iter().map(digit).collect()
}

/// A diagram's labels, and its rows with their wrapped blocks joined. A row has two columns a beat.
fn unwrapped(diagram: &str) -> (Vec<&str>, Vec<String>) {
    let blocks: Vec<&str> = diagram.split("\n\n").collect();
    let labels_of = |block| str::lines(block).map(|line| line.get(..8).unwrap_or(line).trim_end());
    let labels: Vec<&str> = labels_of(blocks[0]).collect();
    let mut rows = vec![String::new(); labels.len()];
    for (number, block) in blocks.iter().enumerate() {
        assert_eq!(labels_of(block).collect::<Vec<_>>(), labels);
        let beats = block.split_whitespace().take_while(|&word| word != "hand");
        let beats = beats.count() - 1;
        assert!(beats == 36 || (number + 1 == blocks.len() && (1..36).contains(&beats)));
        for (row, line) in rows.iter_mut().zip(block.lines()) {
            let cells = line.get(8..).unwrap_or("");
            assert!(cells.len() <= 2 * beats, "{line:?} overruns its block");
            *row += &format!("{cells:width$}", width = 2 * beats);
        }
    }
    (labels, rows)
}

fn spaced(marks: impl Iterator<Item = char>) -> String {
    marks.map(|mark| format!("{mark} ")).collect()
}

/// Follows one ball to the end, and returns the beats on which it's thrown.
fn beats_of_ball(throws: &[u8], first: usize) -> Vec<usize> {
    let mut beats = Vec::new();
    let mut beat = first;
    while beat < throws.len() {
        assert!(throws[beat] > 0, "a ball lands on the 0 on beat {beat}");
        beats.push(beat);
        beat += usize::from(throws[beat]);
    }
    beats
}

/// Every throw but a 0 belongs to just one ball, and the balls are in the order they're first thrown.
fn assert_balls_follow(throws: &[u8], rows: &[String]) {
    let mut unclaimed = throws.to_vec();
    for row in rows {
        let first = unclaimed.iter().position(|&height| height > 0).unwrap();
        let mut expected = "  ".repeat(first) + &"--".repeat(throws.len() - first);
        for beat in beats_of_ball(throws, first) {
            assert!(unclaimed[beat] > 0, "two balls are thrown on beat {beat}");
            unclaimed[beat] = 0;
            expected.replace_range(2 * beat..=2 * beat, &written(&throws[beat..=beat]));
        }
        assert_eq!(*row, expected);
    }
    assert!(unclaimed.iter().all(|&height| height == 0));
}

/// Checks every character of a diagram, and returns how many balls have a row.
fn assert_draws(diagram: &str, marks: Vec<char>, throws: &[u8]) -> usize {
    assert!(diagram.lines().all(|line| line.len() <= 80));
    let (labels, rows) = unwrapped(diagram);
    let balls = (1..=rows.len() - 3).map(|ball| format!("ball {ball}"));
    assert_eq!(labels[..3], ["pattern", "hand", "throw"]);
    assert_eq!(labels[3..], balls.collect::<Vec<_>>());
    assert_eq!(rows[0], spaced(marks.into_iter()));
    let hand = |beat| if beat % 2 == 0 { 'R' } else { 'L' };
    assert_eq!(rows[1], spaced((0..throws.len()).map(hand)));
    assert_eq!(rows[2], spaced(written(throws).chars()));
    assert_balls_follow(throws, &rows[3..]);
    rows.len() - 3
}

fn directions(way: &Transition, from: &str, to: &str) -> String {
    let throws = match written(&way.throws).as_str() {
        "" => "no extra throws".to_string(),
        digits => format!("throw {digits}"),
    };
    let (exit, entry) = (way.exit + 1, way.entry + 1);
    format!("{throws} (leave {from} before its beat {exit}, enter {to} at its beat {entry})")
}

/// Each beat's mark in the pattern row, and its throw.
fn beats_of(routine: &Routine) -> (Vec<char>, Vec<u8>) {
    let parts = [
        ('A', &routine.opening),
        ('+', &routine.way_in.throws),
        ('B', &routine.middle),
        ('+', &routine.way_out.throws),
        ('A', &routine.closing),
    ];
    let beats = parts.map(|(mark, throws)| throws.iter().map(move |&height| (mark, height)));
    beats.into_iter().flatten().unzip()
}

/// Checks every character that's printed for a routine, and returns how many beats it has.
fn assert_shows_routine(first: &str, second: &str) -> usize {
    println!("routine {first} {second}");
    let patterns = [first, second].map(|text| Pattern::parse(text).unwrap());
    let routine = plan_routine(&patterns[0], &patterns[1], 35).unwrap();
    let (marks, throws) = beats_of(&routine);

    let (code, text, error) = run_args(&["routine", first, second, "z"]);
    assert_eq!((code, error.as_str()), (0, ""));
    let (heading, diagram) = text.split_once("\n\n").unwrap();
    let way_in = directions(&routine.way_in, "A", "B");
    let way_out = directions(&routine.way_out, "B", "A");
    assert_eq!(
        heading,
        format!("A is {first}, and B is {second}.\nWay in:  {way_in}\nWay out: {way_out}")
    );

    let balls = assert_draws(diagram, marks, &throws);
    assert_eq!(balls, patterns[0].balls().unwrap());
    throws.len()
}

/// Checks every character that's printed for an act.
fn assert_shows_act(typed: &[(&str, Option<i64>)], finish: Option<u8>) {
    println!("act {typed:?} {finish:?}");
    let part = |&(text, rounds)| Part::new(&Pattern::parse(text).unwrap(), rounds).unwrap();
    let parts: Vec<Part> = typed.iter().map(part).collect();
    let act = plan_act(&parts.iter().collect::<Vec<_>>(), 35).unwrap();

    let letter = |at: usize| char::from(b'A' + at as u8);
    let hand = |beat: usize| if beat % 2 == 1 { 'R' } else { 'L' };
    let mut args = vec!["act".to_string(), "z".to_string()];
    let (mut cues, mut marks, mut throws) = (String::new(), Vec::new(), Vec::new());
    for (at, (text, rounds)) in typed.iter().enumerate() {
        args.push(rounds.map_or(text.to_string(), |count| format!("{text}:{count}")));
        let to = letter(at).to_string();
        if at > 0 {
            let (from, way) = (letter(at - 1).to_string(), &act.transitions[at - 1]);
            cues += &format!("{from} to {to}: {}\n", directions(way, &from, &to));
            throws.extend(&way.throws);
            marks.resize(throws.len(), '+');
        }
        let (length, start) = (act.stretches[at].len(), throws.len() + 1);
        let plural = if length > 1 { "s" } else { "" };
        let hand = hand(start);
        cues += &format!("{to}: {text} for {length} beat{plural}, from beat {start} ({hand})\n");
        throws.extend(&act.stretches[at]);
        marks.resize(throws.len(), letter(at));
    }
    if let Some(height) = finish {
        args.extend(["--finish".to_string(), height.to_string()]);
        throws.push(height);
        marks.push('!');
        let [thrown, caught] = [throws.len(), throws.len() + usize::from(height)]
            .map(|beat| format!("beat {beat} ({})", hand(beat)));
        let throw = written(&[height]);
        cues += &format!("Finish: throw {throw} on {thrown}, caught on {caught}\n");
    }

    let (code, text, error) = run_args(&args.iter().map(String::as_str).collect::<Vec<_>>());
    assert_eq!((code, error.as_str()), (0, ""));
    let (heading, diagram) = text.split_once("\n\n").unwrap();
    assert_eq!(heading, format!("{cues}{} beats in all", throws.len()));
    let balls = Pattern::parse(typed[0].0).unwrap().balls().unwrap();
    assert!(assert_draws(diagram, marks, &throws) <= balls);
}

#[test]
fn shows_the_routine_between_any_two_of_a_family() {
    for family in FAMILIES {
        for first in family.split(' ') {
            for second in family.split(' ') {
                assert_shows_routine(first, second);
            }
        }
    }
}

#[test]
fn shows_a_routine_wherever_its_blocks_end() {
    // The way out, and then the routine's end, fall on every column of a block.
    let beats_with = |period| assert_shows_routine("51", &"3".repeat(period));
    let lengths: Vec<usize> = (3..=100).map(beats_with).collect();
    assert!((35..=109).all(|beats| lengths.contains(&beats)));
}

#[test]
fn shows_a_routine_of_thousands_of_throws() {
    assert_shows_routine(&"z000000".repeat(700), &"97531".repeat(1000));
}

#[test]
fn shows_a_short_act_of_any_two_of_a_family() {
    for family in FAMILIES {
        for first in family.split(' ') {
            for second in family.split(' ') {
                assert_shows_act(&[(first, Some(1)), (second, Some(1))], None);
            }
        }
    }
}

#[test]
fn shows_an_act_of_26_parts() {
    for family in FAMILIES {
        let counts = [Some(1), None, Some(2), Some(999), None]
            .into_iter()
            .cycle();
        let parts: Vec<_> = family.split(' ').cycle().zip(counts).take(26).collect();
        assert_shows_act(&parts, None);
    }
}

#[test]
fn shows_a_finish_after_any_two_of_a_family() {
    for family in FAMILIES {
        for first in family.split(' ') {
            // A pattern that starts with a 0 leaves no ball for a finish.
            for second in family.split(' ').filter(|text| !text.starts_with('0')) {
                // Its own next throw has a free beat to land on, and so does the highest there is.
                let next = Pattern::parse(second).unwrap().throws().unwrap()[0];
                for finish in [next, 35] {
                    assert_shows_act(&[(first, Some(1)), (second, Some(1))], Some(finish));
                }
            }
        }
    }
}

#[test]
fn shows_a_finish_on_every_column_of_a_block() {
    for rounds in 1..=73 {
        assert_shows_act(&[("3", Some(rounds)), ("51", Some(1))], Some(6));
    }
}
