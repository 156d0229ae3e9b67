// Collects the mistakes in the input, so that they can all be mended before the next run.

pub type Problems { pub readonly messages: List<Text> = [] }

pub fn Problems.new() -> Problems { Problems {} }

pub fn Problems.of(place: Str, message: Str) -> Problems {
  var problems = Problems()
  problems.add(place, message)
  problems
}

pub fn Problems.add(edit self, place: Str, message: Str) { @messages.push("{place}: {message}") }

pub fn Problems.add_all(edit self, others: Problems) { @messages.extend(others.messages) }

pub fn Problems.stop_if_any(self) {
  if not @messages.is_empty() { fail self }
}

// The failure for one mistake, such as in a row or in a file's name. Whoever catches it knows the
// place, and adds it to the Problems.
pub data Mistake { message: Text }

pub fn Mistake.new(message: Str) -> Mistake { Mistake { message } }
