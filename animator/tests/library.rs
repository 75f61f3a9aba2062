//! Calls the library as another Rust program would, and reads the fields that it returns.

use std::time::{Duration, Instant};
use stet_siteswap::stet::Error::{self, Failed};
use stet_siteswap::stet::ErrorKind::InvalidArgument;
use stet_siteswap::{
    check_part_count, part_letter, plan_act, plan_finished_act, plan_routine, write_throws, Act,
    BadFinish, BadRounds, FinishedAct, NoAct, NoRoutine, NotationError, Part, Pattern,
    PatternParseFailure, PlanFinishedActFailure, Which,
};

fn pattern(text: &str) -> Pattern {
    Pattern::parse(text).unwrap()
}

#[test]
fn a_routine_counts_its_beats_from_0() {
    let routine = plan_routine(&pattern("3"), &pattern("15"), 5).unwrap();
    let ways =
        [&routine.way_in, &routine.way_out].map(|way| (way.exit, &way.throws[..], way.entry));
    assert_eq!(ways, [(0, &[4][..], 1), (1, &[2][..], 0)]);
    assert_eq!(
        write_throws(&routine.throws().unwrap()).unwrap(),
        "33345151512333"
    );
}

#[test]
fn a_caller_may_pass_any_limit() {
    let routine = plan_routine(&pattern("3"), &pattern("51"), 531).unwrap();
    assert_eq!(routine.way_in.throws, [4]);
    assert_eq!(routine.way_out.throws, [2]);
}

#[test]
fn a_pattern_has_the_throws_that_were_typed() {
    assert_eq!(pattern(" 1 B").throws().unwrap(), [1, 11]);
}

#[test]
fn any_number_of_throws_can_be_written_but_none_above_35() {
    assert_eq!(write_throws(&[]).unwrap(), "");
    assert_eq!(write_throws(&[36]).unwrap_err().kind, InvalidArgument);
}

#[test]
fn a_refused_pattern_has_its_details() {
    let Err(Failed(PatternParseFailure::Unjugglable(problem))) = Pattern::parse("3 1 0") else {
        panic!("310 can't be juggled");
    };
    assert_eq!(problem.throws, [3, 1, 0]);
    let [collision] = &problem.collisions[..] else {
        panic!("310 has one collision");
    };
    let throws: Vec<_> = collision
        .throws
        .iter()
        .map(|it| (it.at, it.height))
        .collect();
    assert_eq!((collision.beat, throws), (2, vec![(1, 1), (2, 0)]));

    assert!(matches!(
        Pattern::parse("5\u{a0}é"),
        Err(Failed(PatternParseFailure::NotationError(
            NotationError::NotAThrow {
                at: 2,
                character: 'é'
            }
        )))
    ));
}

#[test]
fn a_refused_routine_has_its_details() {
    assert!(matches!(
        plan_routine(&pattern("3"), &pattern("71"), 2),
        Err(Failed(NoRoutine::DifferentBalls {
            first: 3,
            second: 4
        }))
    ));
    assert!(matches!(
        plan_routine(&pattern("3"), &pattern("56400"), 3),
        Err(Failed(NoRoutine::TooHigh {
            pattern: Which::Second,
            height: 6,
            limit: 3
        }))
    ));
}

fn act(parts: &[(&str, i64)], limit: i64) -> Result<Act, Error<NoAct>> {
    let part = |&(text, rounds)| Part::new(&pattern(text), Some(rounds)).unwrap();
    let parts: Vec<Part> = parts.iter().map(part).collect();
    plan_act(&parts.iter().collect::<Vec<_>>(), limit)
}

#[test]
fn an_act_has_its_stretches_transitions_and_throws() {
    let act = act(&[("3", 1), ("612", 2), ("531", 2)], 6).unwrap();
    let written = |throws: &Vec<u8>| write_throws(throws).unwrap();
    let stretches: Vec<_> = act.stretches.iter().map(written).collect();
    assert_eq!(stretches, ["3", "261261", "31531531"]);
    let ways = act.transitions.iter();
    let ways: Vec<_> = ways
        .map(|way| (way.exit, &way.throws[..], way.entry))
        .collect();
    assert_eq!(ways, [(0, &[5][..], 2), (2, &[][..], 1)]);
    assert_eq!(written(&act.throws().unwrap()), "3526126131531531");
}

#[test]
fn a_part_has_a_letter_from_a_to_z() {
    assert_eq!(part_letter(0).unwrap(), 'A');
    assert_eq!(part_letter(25).unwrap(), 'Z');
    assert_eq!(part_letter(26).unwrap_err().kind, InvalidArgument);
}

#[test]
fn the_number_of_parts_can_be_checked_alone() {
    let refusal = |count| check_part_count(count).unwrap_err().failed();
    assert!(check_part_count(2).is_ok() && check_part_count(26).is_ok());
    assert_eq!(refusal(1), Some(NoAct::TooFewParts { count: 1 }));
    assert_eq!(refusal(27), Some(NoAct::TooManyParts { count: 27 }));
}

#[test]
fn a_refused_count_has_its_details() {
    for bad in [i64::MIN, -1, 0, 1000, i64::MAX] {
        assert!(matches!(
            Part::new(&pattern("3"), Some(bad)),
            Err(Failed(BadRounds { rounds })) if rounds == bad
        ));
    }
}

#[test]
fn a_refused_act_has_its_details() {
    let refusal = |parts: &[(&str, i64)]| match act(parts, 5) {
        Err(Failed(refusal)) => refusal,
        other => panic!("{other:?} isn't a refusal"),
    };
    assert_eq!(refusal(&[]), NoAct::TooFewParts { count: 0 });
    assert_eq!(refusal(&[("3", 1)]), NoAct::TooFewParts { count: 1 });
    assert_eq!(refusal(&[("3", 1); 27]), NoAct::TooManyParts { count: 27 });
    assert_eq!(
        refusal(&[("3", 1), ("900", 1), ("71", 1)]),
        NoAct::DifferentBalls {
            at: 2,
            balls: 4,
            first: 3
        }
    );
    assert_eq!(
        refusal(&[("3", 1), ("900", 1), ("612", 1)]),
        NoAct::TooHigh {
            at: 1,
            height: 9,
            limit: 5
        }
    );
}

/// One round of each pattern and then the finish, with a limit of 8.
fn finished(texts: [&str; 2], finish: i64) -> Result<FinishedAct, Error<PlanFinishedActFailure>> {
    let [first, second] = texts.map(|text| Part::new(&pattern(text), Some(1)).unwrap());
    plan_finished_act(&[&first, &second], 8, finish)
}

#[test]
fn a_finish_is_the_last_of_the_throws() {
    let finished = finished(["4", "71"], 8).unwrap();
    assert_eq!(finished.throws().unwrap(), [4, 5, 6, 7, 1, 8]);
    assert_eq!(finished.finish, 8);
    assert_eq!(finished.act, act(&[("4", 1), ("71", 1)], 8).unwrap());
}

#[test]
fn a_refused_finish_has_its_details() {
    let refusal = |texts, finish| match finished(texts, finish) {
        Err(Failed(PlanFinishedActFailure::BadFinish(refusal))) => refusal,
        other => panic!("{other:?} isn't a bad finish"),
    };
    for height in [i64::MIN, 0, 36, i64::MAX] {
        assert_eq!(
            refusal(["3", "3"], height),
            BadFinish::OutOfRange { height }
        );
    }
    assert_eq!(
        refusal(["3", "3"], 9),
        BadFinish::TooHigh {
            height: 9,
            limit: 8
        }
    );
    assert_eq!(refusal(["06", "06"], 6), BadFinish::EmptyHand { beat: 4 });
    assert_eq!(
        refusal(["4", "71"], 3),
        BadFinish::Collision {
            beat: 5,
            landing: 8
        }
    );
    assert!(matches!(
        finished(["3", "71"], 0),
        Err(Failed(PlanFinishedActFailure::NoAct(
            NoAct::DifferentBalls {
                at: 1,
                balls: 4,
                first: 3
            }
        )))
    ));
}

#[test]
fn a_bad_finish_sorts_before_a_refused_act() {
    let refusal = |texts| finished(texts, 0).unwrap_err().failed().unwrap();
    assert!(refusal(["3", "3"]) < refusal(["3", "71"]));
}

#[test]
fn plans_26_patterns_of_100_throws_in_under_a_second() {
    // The first two are 16 throws apart, and the others meet on every beat.
    for (even, odd) in [
        ("z1".repeat(50), "i".repeat(100)),
        ("3".repeat(100), "3".repeat(100)),
    ] {
        let parts = [(even.as_str(), 999), (odd.as_str(), 999)].repeat(13);
        let started = Instant::now();
        let throws = act(&parts, 35).unwrap().throws().unwrap();
        assert!(started.elapsed() < Duration::from_secs(1));
        assert!(throws.len() >= 26 * 100 * 999);
    }
}
