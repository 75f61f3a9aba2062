//! Ends acts with a finishing throw. How its number is read, and its range, are in heights.rs.

mod common;

use common::{planned, printed, refused, run};

#[test]
fn prints_a_finish_in_the_cue_sheet_and_the_diagram() {
    let expected = "\
A: 3 for 4 beats, from beat 1 (R)
A to B: throw 4 (leave A before its beat 1, enter B at its beat 1)
B: 51 for 6 beats, from beat 6 (L)
B to C: throw 2 (leave B before its beat 1, enter C at its beat 1)
C: 3 for 4 beats, from beat 13 (R)
Finish: throw 7 on beat 17 (R), caught on beat 24 (L)
17 beats in all

pattern A A A A + B B B B B B + C C C C !
hand    R L R L R L R L R L R L R L R L R
throw   3 3 3 3 4 5 1 5 1 5 1 2 3 3 3 3 7
ball 1  3-----3-----1-5---------3-----3---
ball 2    3-----4-------1-5---------3-----
ball 3      3-----5---------1-2---3-----7-
";
    assert_eq!(run("act 7 3:4 51:3 3:4 --finish 7"), printed(expected));
}

#[test]
fn a_finish_counts_the_beats_of_every_stretch_and_transition() {
    let line = "act 9 3:1 900:1 504:1 --finish 9";
    let cues = "\
A: 3 for 1 beat, from beat 1 (R)
A to B: throw 57 (leave A before its beat 1, enter B at its beat 1)
B: 900 for 3 beats, from beat 4 (L)
B to C: throw 13 (leave B before its beat 1, enter C at its beat 2)
C: 504 for 5 beats, from beat 9 (R)
Finish: throw 9 on beat 14 (L), caught on beat 23 (R)
14 beats in all";
    assert_eq!(planned(line), (cues.into(), "35790013045049".into()));
    assert!(run(line)
        .1
        .contains("\npattern A + + B B B + + C C C C C !\n"));

    let collision = "the finish on beat 14 would land on beat 16, when another ball is due\n";
    assert_eq!(run("act 9 3:1 900:1 504:1 --finish 2"), refused(collision));
}

#[test]
fn an_even_finish_is_caught_by_the_hand_that_threw_it() {
    let line = "act 8 4:1 71:1 --finish 8";
    let (cues, throws) = planned(line);
    assert_eq!(throws, "456718");
    assert!(
        cues.ends_with("\nFinish: throw 8 on beat 6 (L), caught on beat 14 (L)\n6 beats in all")
    );
    assert!(run(line).1.contains("\nball 1  4-------1-8-\n"));
}

#[test]
fn a_finish_can_be_the_first_throw_of_its_ball() {
    let diagram = "\n
pattern A B !
hand    R L R
throw   3 3 4
ball 1  3-----
ball 2    3---
ball 3      4-
";
    assert!(run("act 4 3:1 3:1 --finish 4").1.ends_with(diagram));
}

#[test]
fn a_finish_can_be_alone_in_its_block() {
    let block = "\n
pattern !
hand    R
throw   5
ball 1  5-
ball 2  --
ball 3  --
";
    let text = run("act 5 3:18 3:18 --finish 5").1;
    assert!(text.contains("\n37 beats in all\n") && text.ends_with(block));
}

#[test]
fn a_finish_is_not_a_part() {
    let cascades = |count| format!("act 5{} --finish 5", " 3:1".repeat(count));
    let cue = "\nFinish: throw 5 on beat 27 (R), caught on beat 32 (L)\n";
    assert!(planned(&cascades(26)).0.contains(cue));
    let too_many = refused("an act can have at most 26 parts, and this has 27\n");
    assert_eq!(run(&cascades(27)), too_many);
    let too_few = refused("an act needs at least 2 parts, and this has 1\n");
    assert_eq!(run("act 5 3 --finish 5"), too_few);
}

#[test]
fn refuses_a_finish_that_she_could_not_juggle() {
    let high = "the finish is a throw of 7, which is above your limit of 5\n";
    assert_eq!(run("act 5 3 3 --finish 7"), refused(high));
    let empty = "the finish needs a ball, but your hand is empty on beat 5\n";
    assert_eq!(run("act 6 06:1 06:1 --finish 6"), refused(empty));
    let collision = "the finish on beat 6 would land on beat 11, when another ball is due\n";
    assert_eq!(run("act 8 4:1 71:1 --finish 5"), refused(collision));
}

#[test]
fn a_finish_keeps_clear_of_a_ball_that_has_not_been_thrown_yet() {
    let collision = "the finish on beat 3 would land on beat 4, when another ball is due\n";
    assert_eq!(run("act 5 5:1 5:1 --finish 1"), refused(collision));
}

#[test]
fn a_finish_follows_the_last_pattern_as_it_is_written() {
    let (code, _, error) = run("act 9 3 045 --finish 5");
    assert_eq!(code, 1);
    assert!(error.starts_with("the finish needs a ball, but your hand is empty"));
    assert!(planned("act 9 3 450 --finish 5").1.ends_with("4505"));
}

#[test]
fn refuses_a_finish_without_its_throw() {
    let missing = refused("--finish needs a throw after it\n");
    assert_eq!(run("act 35 3 531 --finish"), missing);
}

#[test]
fn refuses_a_finish_among_the_parts() {
    let misplaced = |letter| {
        refused(&format!(
            "in part {letter}:\n--finish and its throw have to be the last two arguments\n"
        ))
    };
    assert_eq!(run("act 5 --finish 5 3 531"), misplaced('A'));
    assert_eq!(run("act 5 3 --finish 5 531"), misplaced('B'));
    assert_eq!(run("act 5 3 531 --finish 5 --finish 5"), misplaced('C'));
}

#[test]
fn a_refused_act_comes_before_a_bad_finish() {
    let balls = "part B uses 4 balls and part A uses 3, \
                 and no throw can add a ball or take one away\n";
    assert_eq!(run("act 5 3 71 --finish 0"), refused(balls));
    assert_eq!(run("act 5 3 71 --finish -1"), refused(balls));
    for line in [
        "act high 3 3",
        "act 5",
        "act 5 3",
        "act 5 3 532",
        "act 5 3 3:0",
        "act 5 3 71",
        "act 5 3 900",
    ] {
        let refusal = run(line);
        assert_eq!(refusal.0, 1);
        for finish in ["", " high", " 0", " 9", " 1", " 5"] {
            assert_eq!(run(&format!("{line} --finish{finish}")), refusal);
        }
    }
}
