//! How the animator reads her highest throw and her finish.

mod common;

use common::{refused, run, Outcome};

fn typed(line: &str) -> Outcome {
    run(&line.split(' ').collect::<Vec<_>>())
}

fn bad_routine_limit(number: &str) -> Outcome {
    refused(&format!(
        "the highest throw can be 0 to 35, and not {number}\n"
    ))
}

fn bad_act_limit(number: &str) -> Outcome {
    refused(&format!(
        "the highest throw can be 0 to 35, and not {number}: it comes before the parts\n"
    ))
}

fn bad_finish(number: &str) -> Outcome {
    refused(&format!(
        "a finish can be a throw of 1 to 35, and not {number}\n"
    ))
}

#[test]
fn a_forgotten_highest_throw_does_not_take_the_first_part() {
    assert_eq!(typed("act 531 3 51"), bad_act_limit("531"));
    assert_eq!(typed("act 51 3 531 441"), bad_act_limit("51"));
    assert_eq!(typed("act 36 3 51"), bad_act_limit("36"));
}

#[test]
fn a_highest_throw_above_35_is_refused_where_an_unreadable_one_is() {
    assert_eq!(typed("act 531 3"), bad_act_limit("531"));
    assert_eq!(typed("routine 3 71 36"), bad_routine_limit("36"));
    assert_eq!(typed("routine 3 532 36"), typed("check 532"));
}

#[test]
fn the_highest_throw_can_be_0_or_35() {
    let plain = typed("act 5 3 51");
    assert!(plain.1.contains("\n10 beats in all\n"));
    assert_eq!(typed("act 35 3 51"), plain);
    assert_eq!(typed("act z 3 51"), plain);
    assert!(typed("routine 0 0 0")
        .1
        .starts_with("A is 0, and B is 0.\n"));
}

/// A 0 can be juggled under any limit, so only the number itself can be refused.
fn assert_limit_is_0_to_35(text: &str, is_in_range: bool) {
    for (line, refusal) in [
        ("routine 0 0 LIMIT", bad_routine_limit(text)),
        ("act LIMIT 0 0", bad_act_limit(text)),
    ] {
        let expected = if is_in_range {
            typed(&line.replace("LIMIT", "0"))
        } else {
            refusal
        };
        assert_eq!(typed(&line.replace("LIMIT", text)), expected);
    }
}

#[test]
fn every_command_takes_just_0_to_35_as_the_highest_throw() {
    // These include every pattern of up to three digits, and numbers that wrap round to a throw.
    for number in (0..1000).chain([65_541, 97_531, 123_456_789, u32::MAX]) {
        assert_limit_is_0_to_35(&number.to_string(), number <= 35);
    }
}

#[test]
fn a_huge_or_negative_finish_is_out_of_range() {
    for number in ["99999999999", "-1", &format!("1{}", "0".repeat(30))] {
        let found = typed(&format!("act 35 3 531 --finish {number}"));
        assert_eq!(found, bad_finish(number));
    }
    assert_eq!(typed("act 5 3 71 --finish -1"), typed("act 5 3 71"));
}

#[test]
fn a_huge_or_negative_highest_throw_is_out_of_range() {
    for number in ["99999999999", "-1"] {
        let found = typed(&format!("routine 3 51 {number}"));
        assert_eq!(found, bad_routine_limit(number));
    }
}
