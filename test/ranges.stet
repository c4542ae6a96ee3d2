// How the scripts report a value that has to be in a range.

// Prints the value, and returns whether it's in range.
pub fn check(what: Str, value: F64, low: F64, high: F64) -> Bool {
  is_right = low <= value <= high
  Console.print("{if is_right { "ok" } else { "WRONG" }}: {what} is {value}, for {low} to {high}")
  is_right
}
