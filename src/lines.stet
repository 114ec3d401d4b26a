// Splits a line of a scenario, such as `burst A rate=5 at=10 for=20`, into its parts.

// Keeps sums and products of a scenario's numbers well inside an Int.
const max_number = 1_000_000_000

pub data Mistake { message: Text }

pub type Line {
  pub readonly keyword: Text,
  pub readonly names: List<Text> = [],
  options: Map<Text, Text> = Map(),  // those that haven't been read yet
}

// Returns none for a line that's blank or only a comment.
pub fn split(text: Str) -> Line? {
  (content, _) = text.cut('#')
  words = content.words().list()
  var line = Line { keyword: try words.first() }
  for word in words[1..] {
    match word.cut('=') {
      (name, none) => line.names.push(name)
      (key, some(value)) => {
        if line.options.has(key) { fail Mistake { message: "{key}= is given twice" } }
        line.options[key] = value
      }
    }
  }

  line
}

pub fn Line.optional(edit self, key: Str, low: Int, high: Int = max_number) -> Int? {
  text = try @options.swap_remove(key)
  if text.parse_digits(10) is some(number) and low <= number <= high { return Int(number) }
  fail Mistake { message: "{key}= must be a whole number from {low} to {high}" }
}

pub fn Line.required(edit self, key: Str, low: Int) -> Int {
  @optional(key, low) else fail Mistake { message: "{@keyword} needs {key}=" }
}

// Call this last, so that a misspelled option isn't silently ignored.
pub fn Line.refuse_unread_options(self) {
  if not @options.is_empty() {
    fail Mistake { message: "{@keyword} has no option {@options.key_at(0)}=" }
  }
}
