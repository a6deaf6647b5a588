// The name of a concept, a lesson, an exercise or a file. Reports print it as it is.
pub type Name = Text where is_printable(it), "can't be blank or have control characters"

fn is_printable(text: Str) -> Bool {
  not text.is_blank() and not text.chars.any(char => char.is_unsafe_to_print())
}

pub fn first_repeated(names: [Name]) -> Name? {
  claim (result is none) == names.all_distinct(name => name)

  var seen = Set<Text>()
  for name in names {
    if not seen.add(name) { return name }
  }

  none
}

expect first_repeated(["a", "b", "c", "b", "a"]) == "b"
expect first_repeated(["a", "b"]) is none
expect Name.of("two words") is not none and Name.of(" ") is none and Name.of("a\x1b[2J") is none
