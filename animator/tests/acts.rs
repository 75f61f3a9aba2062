//! Plans acts with the built animator, as a juggler would.

mod common;

use common::{planned, printed, refused, run, run_args, Folder};

#[test]
fn prints_a_cue_sheet_and_a_diagram() {
    let expected = "\
A: 3 for 4 beats, from beat 1 (R)
A to B: throw 4 (leave A before its beat 1, enter B at its beat 1)
B: 51 for 6 beats, from beat 6 (L)
B to C: throw 2 (leave B before its beat 1, enter C at its beat 1)
C: 3 for 4 beats, from beat 13 (R)
16 beats in all

pattern A A A A + B B B B B B + C C C C
hand    R L R L R L R L R L R L R L R L
throw   3 3 3 3 4 5 1 5 1 5 1 2 3 3 3 3
ball 1  3-----3-----1-5---------3-----3-
ball 2    3-----4-------1-5---------3---
ball 3      3-----5---------1-2---3-----
";
    let folder = Folder::empty("act");
    folder.save("@shower", "51");
    assert_eq!(folder.run("act 5 3:4 @shower:3 3:4"), printed(expected));
}

#[test]
fn uses_a_count_as_it_is() {
    assert_eq!(planned("act 5 3:2 531:1 3:2").1, "3353133");
    assert_eq!(planned("act 5 3:2 531 3").1, "33531531333");
    assert_eq!(planned("act 5 3:02 33:2").1, "333333");
    assert!(planned("act 5 3:999 3:999")
        .0
        .ends_with("\n1998 beats in all"));
}

#[test]
fn chooses_its_transitions_together() {
    let cues = "\
A: 3 for 1 beat, from beat 1 (R)
A to B: throw 5 (leave A before its beat 1, enter B at its beat 3)
B: 612 for 6 beats, from beat 3 (R)
B to C: no extra throws (leave B before its beat 3, enter C at its beat 2)
C: 531 for 8 beats, from beat 9 (R)
16 beats in all";
    let throws = "3526126131531531";
    assert_eq!(
        planned("act 6 3:1 612:2 531:2"),
        (cues.into(), throws.into())
    );

    let cues = "\
A: 3 for 2 beats, from beat 1 (R)
A to B: throw 6 (leave A before its beat 1, enter B at its beat 3)
B: 7131 for 9 beats, from beat 4 (L)
B to C: no extra throws (leave B before its beat 4, enter C at its beat 1)
C: 60 for 4 beats, from beat 13 (R)
C to D: throw 1 (leave C before its beat 1, enter D at its beat 2)
D: 441 for 5 beats, from beat 18 (L)
22 beats in all";
    let throws = "3363171317136060141441";
    assert_eq!(
        planned("act 7 3:2 7131:2 60:2 441:1"),
        (cues.into(), throws.into())
    );
}

#[test]
fn an_act_need_not_be_a_pattern() {
    let (cues, throws) = planned("act 7 4:1 71:1");
    assert!(cues.contains("A to B: throw 56 (") && cues.ends_with("\n5 beats in all"));
    assert_eq!(throws, "45671");
    assert_eq!(run_args(&["check", &throws]).0, 1);
}

#[test]
fn a_ball_that_is_never_thrown_has_no_row() {
    let diagram = "\n
pattern A B
hand    R L
throw   3 3
ball 1  3---
ball 2    3-
";
    assert!(run("act 3 3:1 3:1").1.ends_with(diagram));
}

#[test]
fn takes_2_to_26_parts() {
    let cascades = |count| format!("act 5{}", " 3:1".repeat(count));
    let ending = "\nZ: 3 for 1 beat, from beat 26 (L)\n26 beats in all";
    assert!(planned(&cascades(26)).0.ends_with(ending));

    let too_few = |count| {
        refused(&format!(
            "an act needs at least 2 parts, and this has {count}\n"
        ))
    };
    assert_eq!(run("act 5"), too_few(0));
    assert_eq!(run("act 5 3"), too_few(1));
    let too_many = refused("an act can have at most 26 parts, and this has 27\n");
    assert_eq!(run(&cascades(27)), too_many);
    // A 27th part has no letter to be named by.
    assert_eq!(run(&(cascades(26) + " 532")), too_many);
}

#[test]
fn names_the_part_with_other_balls_or_too_high_a_throw() {
    let balls = "part C uses 4 balls and part A uses 3, \
                 and no throw can add a ball or take one away\n";
    assert_eq!(run("act 5 3 900 71"), refused(balls));
    let high = "part B has a throw of 9, which is above your limit of 5\n";
    assert_eq!(run("act 5 3 900 612"), refused(high));
}

#[test]
fn names_the_part_with_a_bad_pattern() {
    let long = "3".repeat(100) + "532";
    for pattern in ["532", &long, "5,1", "", "@missing", "@Bad"] {
        let reason = run_args(&["check", pattern]).2;
        let expected = refused(&format!("in part B:\n{reason}"));
        assert_eq!(run(&format!("act 5 3 {pattern}:2")), expected);
        assert_eq!(run(&format!("act 5 4 {pattern} 3:0")), expected);
    }
}

#[test]
fn names_the_part_with_a_bad_count() {
    for count in ["0", "1000"] {
        let expected = format!("in part B:\na part can have 1 to 999 rounds, and not {count}\n");
        assert_eq!(run(&format!("act 5 3 3:{count} 532")), refused(&expected));
    }
    for count in [
        "",
        "two",
        "a",
        "-1",
        "+2",
        "2:2",
        "1.5",
        "18446744073709551617",
    ] {
        let reason = format!("can't read {count:?} as its rounds: use a number from 1 to 999");
        let expected = format!("in part B:\n{reason}\n");
        assert_eq!(run(&format!("act 5 3 3:{count}")), refused(&expected));
    }
}

#[test]
fn prints_the_longest_act_of_100_throw_patterns() {
    let parts = format!(" {}:999 {}:999", "51".repeat(50), "3".repeat(100));
    let (cues, throws) = planned(&format!("act 5{}", parts.repeat(13)));
    // Each of the 25 transitions is one throw, and no part has to wait for its exit.
    assert!(cues.ends_with("\n2597425 beats in all"));
    let (shower, cascade) = ("51".repeat(49_950), "3".repeat(99_900));
    assert!(throws == vec![format!("{shower}2{cascade}"); 13].join("4"));

    let (cues, finished) = planned(&format!("act z{} --finish z", parts.repeat(13)));
    let cue = "Finish: throw z on beat 2597426 (L), caught on beat 2597461 (R)";
    assert!(cues.ends_with(&format!("\n{cue}\n2597426 beats in all")));
    assert!(finished == throws + "z");
}
