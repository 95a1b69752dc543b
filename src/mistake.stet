// What's wrong with a file's contents, in words for the planner.
pub data Mistake { message: Text }

pub fn mistake_on(line: Size, message: Str) -> Mistake {
  Mistake { message: "line {line}: {message}" }
}
