// Checks siteswap patterns, and finds the fewest throws that lead from one into another and back.
//
// Read each pattern with `Pattern.parse`, and pass them to `plan_routine`. For a whole act, give
// each its rounds with `Part.new`, and pass those to `plan_act`, or to `plan_finished_act` to end
// with a finishing throw.

// A Rust caller gets each `export fn` of these modules, and of those that they import.
import ./act
import ./pattern
import ./routine
