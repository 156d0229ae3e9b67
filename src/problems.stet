// Collects the mistakes in the input, so that they can all be mended before the next run.

pub type Problems { pub readonly messages: List<Text> = [] }

pub fn Problems.new() -> Problems { Problems {} }

pub fn Problems.of(place: Str, message: Str) -> Problems {
  var problems = Problems()
  problems.add(place, message)
  problems
}

pub fn Problems.add(edit self, place: Str, message: Str) { @messages.push("{place}: {message}") }

pub fn Problems.stop_if_any(self) {
  if not @messages.is_empty() { fail self }
}

// The failure for a mistake in one row.
pub data BadRow { message: Text }

pub fn BadRow.new(message: Str) -> BadRow { BadRow { message } }
