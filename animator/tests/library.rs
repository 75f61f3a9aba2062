//! Calls the library as another Rust program would, and reads the fields that it returns.

use stet_siteswap::stet::Error::Failed;
use stet_siteswap::{
    plan_routine, write_throws, NoRoutine, NotationError, Pattern, PatternParseFailure, Which,
};

fn pattern(text: &str) -> Pattern {
    Pattern::parse(text).unwrap()
}

#[test]
fn a_routine_counts_its_beats_from_0() {
    let routine = plan_routine(&pattern("3"), &pattern("15"), 5).unwrap();
    let ways =
        [&routine.way_in, &routine.way_out].map(|way| (way.exit, &way.throws[..], way.entry));
    assert_eq!(ways, [(0, &[4][..], 1), (1, &[2][..], 0)]);
    assert_eq!(
        write_throws(&routine.throws().unwrap()).unwrap(),
        "33345151512333"
    );
}

#[test]
fn a_pattern_has_the_throws_that_were_typed() {
    assert_eq!(pattern(" 1 B").throws().unwrap(), [1, 11]);
}

#[test]
fn a_refused_pattern_has_its_details() {
    let Err(Failed(PatternParseFailure::Unjugglable(problem))) = Pattern::parse("3 1 0") else {
        panic!("310 can't be juggled");
    };
    assert_eq!(problem.throws, [3, 1, 0]);
    let [collision] = &problem.collisions[..] else {
        panic!("310 has one collision");
    };
    let throws: Vec<_> = collision
        .throws
        .iter()
        .map(|it| (it.at, it.height))
        .collect();
    assert_eq!((collision.beat, throws), (2, vec![(1, 1), (2, 0)]));

    assert!(matches!(
        Pattern::parse("5\u{a0}é"),
        Err(Failed(PatternParseFailure::NotationError(
            NotationError::NotAThrow {
                at: 2,
                character: 'é'
            }
        )))
    ));
}

#[test]
fn a_refused_routine_has_its_details() {
    assert!(matches!(
        plan_routine(&pattern("3"), &pattern("71"), 2),
        Err(Failed(NoRoutine::DifferentBalls {
            first: 3,
            second: 4
        }))
    ));
    assert!(matches!(
        plan_routine(&pattern("3"), &pattern("56400"), 3),
        Err(Failed(NoRoutine::TooHigh {
            pattern: Which::Second,
            height: 6,
            limit: 3
        }))
    ));
}
