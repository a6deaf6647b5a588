// What counts as a name in Python code, and how Python spells it.
import unicode

const keywords = """
  False None True and as assert async await break class continue def del elif else except finally
  for from global if import in is lambda nonlocal not or pass raise return try while with yield
  """

const name_starts = unicode.property_ranges("XID_Start") else panic("Unicode has it")
const name_continuations = unicode.property_ranges("XID_Continue") else panic("Unicode has it")

// Python respells each name that it parses, so its tree has the Greek letter for a micro sign.
pub fn respelled(name: Str) -> Text { unicode.nfkc(name) }

// It gives any character outside ASCII the benefit of the doubt, unlike `plain_name`.
pub fn may_be_name(text: Str) -> Bool {
  first = text.get(0) else return false
  not first.is_digit()
    and text.bytes.all(byte => byte.is_letter() or byte.is_digit() or byte == '_' or byte >= 0x80)
    and not keywords.words().has(text)
}

// Respells a name, or gives none if no code could have it.
pub fn plain_name(text: Str) -> Text? {
  first = try text.char_list().first()
  if first != '_' and not is_among(first, name_starts) { return none }
  if not text.chars.all(char => is_among(char, name_continuations)) { return none }
  if may_be_name(text) { respelled(text) } else { none }
}

// Does the same for names that are joined by dots, as a module's may be.
pub fn dotted_name(text: Str) -> Text? {
  var parts = List<Text>()
  for part in text.split('.') { parts.push(try plain_name(part)) }
  parts.join(".")
}

fn is_among(char: Char, ranges: [Int]) -> Bool {
  ranges.chunks(2).any(range => range[0] <= Int(char) <= range[1])
}
