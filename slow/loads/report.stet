// Each other file in this folder is a program that ../compare.sh times against an earlier commit.
//
// The package's small calls are inlined, so their speed depends on the code around them, and on
// which numbers the compiler knows. That's why these programs repeat each other's loops, and don't
// share them.

// Prints a loop's line for compare.sh, and panics if its answer is wrong.
pub fn report(name: Str, took: Duration, answer: Int, expected: Int) {
  if answer != expected { panic("{name} gave {answer}, and not {expected}") }
  Console.print("{name} {took.micros()}")
}
