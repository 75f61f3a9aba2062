//! How the animator reads her highest throw and her finish.

mod common;

use common::{planned, refused, run, Outcome};

fn bad_routine_limit(number: &str) -> Outcome {
    refused(&format!(
        "the highest throw can be 0 to 35, and not {number}\n"
    ))
}

fn bad_act_limit(number: &str) -> Outcome {
    refused(&format!(
        "the highest throw can be 0 to 35, and not {number}: it comes before the parts\n"
    ))
}

fn bad_finish(number: &str) -> Outcome {
    refused(&format!(
        "a finish can be a throw of 1 to 35, and not {number}\n"
    ))
}

fn unreadable(text: &str, purpose: &str) -> Outcome {
    refused(&format!(
        "can't read {text:?} as {purpose}: use a number such as 7\n"
    ))
}

#[test]
fn a_forgotten_highest_throw_does_not_take_the_first_part() {
    assert_eq!(run("act 531 3 51"), bad_act_limit("531"));
    assert_eq!(run("act 51 3 531 441"), bad_act_limit("51"));
    assert_eq!(run("act 36 3 51"), bad_act_limit("36"));
    assert_eq!(run("act 3:2 531 3"), unreadable("3:2", "the highest throw"));
}

#[test]
fn a_highest_throw_above_35_is_refused_where_an_unreadable_one_is() {
    assert_eq!(run("act 531 3"), bad_act_limit("531"));
    assert_eq!(run("routine 3 71 36"), bad_routine_limit("36"));
    assert_eq!(run("routine 3 532 36"), run("check 532"));
}

#[test]
fn the_highest_throw_can_be_0_or_35() {
    let plain = run("act 5 3 51");
    assert!(plain.1.contains("\n10 beats in all\n"));
    assert_eq!(run("act 35 3 51"), plain);
    assert_eq!(run("act z 3 51"), plain);
    assert!(run("routine 0 0 0").1.starts_with("A is 0, and B is 0.\n"));
}

/// A 0 can be juggled under any limit, so only the number itself can be refused.
fn assert_limit_is_0_to_35(text: &str, is_in_range: bool) {
    for (line, refusal) in [
        ("routine 0 0 LIMIT", bad_routine_limit(text)),
        ("act LIMIT 0 0", bad_act_limit(text)),
    ] {
        let expected = if is_in_range {
            run(&line.replace("LIMIT", "0"))
        } else {
            refusal
        };
        assert_eq!(run(&line.replace("LIMIT", text)), expected);
    }
}

#[test]
fn every_command_takes_just_0_to_35_as_the_highest_throw() {
    // These include every pattern of up to three digits, and numbers that wrap round to a throw.
    for number in (0..1000).chain([65_541, 97_531, 123_456_789, u32::MAX]) {
        assert_limit_is_0_to_35(&number.to_string(), number <= 35);
    }
}

#[test]
fn a_huge_or_negative_highest_throw_is_out_of_range() {
    for number in ["99999999999", "-1"] {
        let found = run(&format!("routine 3 51 {number}"));
        assert_eq!(found, bad_routine_limit(number));
    }
    assert_eq!(run("routine 3 3 -1"), bad_routine_limit("-1"));
}

#[test]
fn a_finish_is_a_number_or_a_letter() {
    let line = "act b 3:2 531:1 --finish 11";
    let (cues, throws) = planned(line);
    assert_eq!(throws, "33531b");
    assert!(cues.contains("\nFinish: throw b on beat 6 (L), caught on beat 17 (R)\n"));
    assert_eq!(run("act b 3:2 531:1 --finish b"), run(line));
    assert_eq!(run("act b 3:2 531:1 --finish B"), run(line));
}

#[test]
fn refuses_a_finish_that_is_not_a_throw_of_1_to_35() {
    let huge = format!("1{}", "0".repeat(30));
    for number in [
        "0",
        "36",
        "261",
        "-1",
        "99999999999",
        "18446744073709551621",
        &huge,
    ] {
        let found = run(&format!("act 35 3 531 --finish {number}"));
        assert_eq!(found, bad_finish(number));
    }
    for text in ["high", "", "5:1", "--finish"] {
        let found = run(&format!("act 35 3 531 --finish {text}"));
        assert_eq!(found, unreadable(text, "the finish"));
    }
}

/// Numbers around the edge of every size of integer, and some that are far past them all.
fn large_numbers() -> Vec<String> {
    let edges = [7, 8, 15, 16, 31, 32, 63, 64, 127].map(|bits| 1_u128 << bits);
    let near = edges
        .iter()
        .flat_map(|edge| [edge - 1, *edge, edge + 1, edge + 5]);
    let long = [19, 20, 40, 100_000].map(|digits| "9".repeat(digits));
    near.map(|number| number.to_string()).chain(long).collect()
}

#[test]
fn every_whole_number_out_of_range_gets_the_reason_that_36_gets() {
    let mut numbers = vec!["36".to_string(), "-1".to_string(), "-35".to_string()];
    for number in large_numbers() {
        numbers.extend([format!("-{number}"), number]);
    }
    for number in numbers {
        assert_limit_is_0_to_35(&number, false);
        let finished = |act| run(&format!("{act} --finish {number}"));
        assert_eq!(finished("act 35 3 3"), bad_finish(&number));
        assert_eq!(finished("act 5 3 71"), run("act 5 3 71"));
    }
}

#[test]
fn a_sign_or_leading_zeros_do_not_put_a_number_out_of_range() {
    for five in ["+5", "05", &format!("{}5", "0".repeat(40))] {
        let found = run(&format!("act {five} 3 3 --finish {five}"));
        assert_eq!(found, run("act 5 3 3 --finish 5"));
    }
    assert_limit_is_0_to_35("-0", true);
}

#[test]
fn a_refused_limit_is_shown_as_it_was_typed_and_a_finish_as_its_number() {
    assert_eq!(run("act +036 3 3"), bad_act_limit("+036"));
    assert_eq!(run("act 35 3 3 --finish +036"), bad_finish("36"));
    assert_eq!(run("act 35 3 3 --finish -0"), bad_finish("0"));
    // A finish that's too long for the library has only its text.
    let long = format!("+0{}", "9".repeat(20));
    assert_eq!(
        run(&format!("act 35 3 3 --finish {long}")),
        bad_finish(&long)
    );
}

#[test]
fn anything_else_still_cannot_be_read_however_it_starts() {
    let mut texts = Vec::from(["", "-", "+", "--1", "+-1", "-b", "٥"].map(String::from));
    for number in large_numbers() {
        texts.extend(["z", ".5", ":2"].map(|rest| format!("{number}{rest}")));
    }
    for text in texts {
        for (line, purpose) in [
            ("routine 3 3 TEXT", "the highest throw"),
            ("act TEXT 3 3", "the highest throw"),
            ("act 35 3 3 --finish TEXT", "the finish"),
        ] {
            assert_eq!(
                run(&line.replace("TEXT", &text)),
                unreadable(&text, purpose)
            );
        }
    }
}
