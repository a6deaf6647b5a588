// The pieces that drawn Python programs are made of. They're written from Python's grammar and
// from what `taught concepts` says of each concept, and not from the catalog's patterns.

// A tuple has a sort of its own, since as a whole index it's several axes.
pub type Sort =
  | statement
  | conditional
  | definition
  | expression
  | tuple
  | target
  | case_pattern
  | slice
  | axes

// In a template, $ and one of these letters is a hole for another form.
pub table Hole | letter: Char | filler: Form {
  statement    | 's'          | :bare_name
  block        | 'b'          | :bare_name
  conditional  | 'c'          | :if_only
  definition   | 'd'          | :function
  expression   | 'e'          | :variable
  target       | 't'          | :target_name
  case_pattern | 'p'          | :case_name
  index        | 'i'          | :variable
  axis         | 'a'          | :variable
}

pub table fits(hole: Hole, sort: Sort) -> Bool {
  :statement or :block | :statement or :conditional or :definition => true
  :conditional         | :conditional                              => true
  :definition          | :definition                               => true
  :expression          | :expression or :tuple                     => true
  :index               | :expression or :slice or :axes            => true
  :axis                | :expression or :tuple or :slice           => true
  :target              | :target                                   => true
  :case_pattern        | :case_pattern                             => true
  _                    | _                                         => false
}

// A form has these concepts whatever fills its holes. programs.tests has the combinations.
pub table Form     | sort: Sort    | template: Str                        | concepts: Str {
  bare_name        | :statement    | "a"                                  | ""
  evaluated        | :statement    | "a; $e"                              | ""
  sequence         | :statement    | "$s\n$s"                             | ""
  commented        | :statement    | "# for a in b[1:]:\n\n$s"            | ""
  assign           | :statement    | "$t = $e"                            | "assignment"
  assign_twice     | :statement    | "$t = $t = a"                        | "assignment"
  assign_hinted    | :statement    | "a: list[int] = $e"                  | "assignment type-hint"
  hint             | :statement    | "a: int | None"                      | "type-hint"
  update_add       | :statement    | "a += $e"                            | "update-assignment"
  update_multiply  | :statement    | "a *= $e"                            | "update-assignment"
  update_subtract  | :statement    | "a -= $e"                            | "update-assignment arithmetic"
  update_modulo    | :statement    | "a %= $e"                            | "update-assignment integer-division"
  update_or        | :statement    | "a |= $e"                            | "update-assignment bitwise-operator"
  delete           | :statement    | "del a, (b, c), [d]"                 | "del"
  do_nothing       | :statement    | "pass"                               | "pass"
  leave_loop       | :statement    | "break"                              | "loop-control"
  skip_round       | :statement    | "continue"                           | "loop-control"
  return_only      | :statement    | "return"                             | "return"
  return_value     | :statement    | "return $e"                          | "return"
  import_module    | :statement    | "import a.b as c"                    | "import"
  import_name      | :statement    | "from .a import *"                   | "from-import"
  global_name      | :statement    | "global a"                           | "global"
  nonlocal_name    | :statement    | "nonlocal a"                         | "global"
  raise_error      | :statement    | "raise $e from a"                    | "raise"
  assertion        | :statement    | "assert $e, a"                       | "assert"
  for_loop         | :statement    | "for $t in $e:$b"                    | "for-loop"
  for_else         | :statement    | "for a in b:$b\nelse:$b"             | "for-loop loop-else"
  async_for        | :statement    | "async for a in b:$b"                | "for-loop async"
  async_for_else   | :statement    | "async for a in b:$b\nelse:$b"       | "for-loop loop-else async"
  while_loop       | :statement    | "while $e:$b"                        | "while-loop"
  while_else       | :statement    | "while a:$b\nelse:$b"                | "while-loop loop-else"
  with_block       | :statement    | "with $e as $t, a:$b"                | "with"
  async_with       | :statement    | "async with a:$b"                    | "with async"
  try_except       | :statement    | "try:$b\nexcept $e as a:$b\nelse:$b" | "try"
  try_group        | :statement    | "try: a\nexcept* b:$b"               | "try"
  try_finally      | :statement    | "try: a\nfinally:$b"                 | "try"
  match_case       | :statement    | "match $e:\n  case $p:$b"            | "match"
  match_guard      | :statement    | "match a:\n  case b if $e: c"        | "match"

  if_only          | :conditional  | "if $e:$b"                           | "if"
  if_else          | :conditional  | "if a:$b\nelse:$b"                   | "if else"
  if_elif          | :conditional  | "if a:$b\nel$c"                      | "if elif"

  function         | :definition   | "def f(a, /, b, *, c):$b"            | "function-definition"
  documented       | :definition   | "def f():\n    'About.'$b"           | "function-definition docstring"
  hinted           | :definition   | "def f(a: list[int]): a"             | "function-definition type-hint"
  hinted_result    | :definition   | "def f() -> None: a"                 | "function-definition type-hint"
  defaulted        | :definition   | "def f(a=$e): a"                     | "function-definition default-parameter"
  keyword_default  | :definition   | "def f(*, a, b=$e): a"               | "function-definition default-parameter"
  any_arguments    | :definition   | "def f(*a): a"                       | "function-definition variable-parameters"
  any_keywords     | :definition   | "def f(**a): a"                      | "function-definition variable-parameters"
  async_function   | :definition   | "async def f():$b"                   | "function-definition async"
  async_documented | :definition   | "async def f(): 'About.'"            | "function-definition async docstring"
  class_only       | :definition   | "class A():$b"                       | "class"
  class_documented | :definition   | "class A: 'About.'"                  | "class docstring"
  subclass         | :definition   | "class A($e): a"                     | "class inheritance"
  decorated        | :definition   | "@$e\n$d"                            | ""

  target_name      | :target       | "a"                                  | ""
  target_attribute | :target       | "$e.a"                               | "attribute"
  target_tuple     | :target       | "($t, $t)"                           | "unpacking"
  target_list      | :target       | "[$t]"                               | "unpacking"
  target_rest      | :target       | "(a, *b)"                            | "unpacking star-unpacking"

  case_name        | :case_pattern | "a"                                  | ""
  case_number      | :case_pattern | "-1"                                 | "number"
  case_string      | :case_pattern | "'a'"                                | "string"
  case_none        | :case_pattern | "None"                               | "none"
  case_boolean     | :case_pattern | "False"                              | "boolean"
  case_attribute   | :case_pattern | "a.b"                                | "attribute"
  case_sequence    | :case_pattern | "[$p, *_]"                           | ""
  case_either      | :case_pattern | "$p | $p"                            | ""
  case_class       | :case_pattern | "A(b=$p)"                            | ""

  variable         | :expression   | "a"                                  | ""
  integer          | :expression   | "1"                                  | "number"
  text             | :expression   | "'a[1:]'"                            | "string"
  fraction         | :expression   | "1.5"                                | "number"
  imaginary        | :expression   | "2j"                                 | "number"
  byte_text        | :expression   | "b'a'"                               | "bytes"
  formatted        | :expression   | "f'\{a}'"                            | "f-string"
  formatted_code   | :expression   | "f'\{[a]!r}'"                        | "f-string list"
  formatted_spec   | :expression   | "f'\{a:\{b}}'"                       | "f-string format-spec"
  formatted_width  | :expression   | "f'\{a:>\{b}.2f}'"                   | "f-string format-spec"
  formatted_text   | :expression   | "f'a\{b:.2f}'"                       | "f-string format-spec string"
  truth            | :expression   | "True"                               | "boolean"
  nothing          | :expression   | "None"                               | "none"
  dots             | :expression   | "..."                                | "ellipsis"
  range_name       | :expression   | "range"                              | ""
  enumerate_name   | :expression   | "enumerate"                          | ""
  zip_name         | :expression   | "zip"                                | ""
  named            | :expression   | "a := $e"                            | "assignment-expression"
  negated          | :expression   | "-$e"                                | ""
  positive         | :expression   | "+$e"                                | ""
  add              | :expression   | "$e + $e"                            | ""
  subtract         | :expression   | "a - $e"                             | "arithmetic"
  multiply         | :expression   | "$e * $e"                            | ""
  divide           | :expression   | "a / b"                              | "arithmetic"
  power            | :expression   | "a ** b"                             | "arithmetic"
  floor_divide     | :expression   | "$e // a"                            | "integer-division"
  percent          | :expression   | "$e % $e"                            | ""
  matrix_product   | :expression   | "a @ $e"                             | "matrix-product"
  bit_and          | :expression   | "$e & $e"                            | "bitwise-operator"
  bit_or           | :expression   | "$e | $e"                            | "bitwise-operator"
  bit_xor          | :expression   | "$e ^ a"                             | "bitwise-operator"
  inverted         | :expression   | "~$e"                                | "bitwise-operator"
  shift_left       | :expression   | "a << b"                             | "bitwise-operator"
  shift_right      | :expression   | "a >> b"                             | "bitwise-operator"
  less             | :expression   | "$e < $e"                            | "comparison"
  at_most          | :expression   | "a <= b"                             | "comparison"
  greater          | :expression   | "a > b"                              | "comparison"
  at_least         | :expression   | "a >= b"                             | "comparison"
  equal            | :expression   | "a == b"                             | "comparison"
  unequal          | :expression   | "a != b"                             | "comparison"
  between          | :expression   | "a < $e <= b"                        | "comparison chained-comparison"
  member           | :expression   | "$e in a"                            | "membership-test"
  not_member       | :expression   | "a not in b"                         | "membership-test"
  same             | :expression   | "a is $e"                            | "identity-test"
  not_same         | :expression   | "a is not b"                         | "identity-test"
  both             | :expression   | "$e and a"                           | "boolean-operator"
  either           | :expression   | "a or $e"                            | "boolean-operator"
  opposite         | :expression   | "not $e"                             | "boolean-operator"
  choice           | :expression   | "$e if $e else a"                    | "conditional-expression"
  call             | :expression   | "$e($e)"                             | "call"
  call_keyword     | :expression   | "f(a=$e)"                            | "call keyword-argument"
  call_spread      | :expression   | "f(*$e)"                             | "call star-unpacking"
  call_keywords    | :expression   | "f(**$e)"                            | "call star-unpacking"
  attribute        | :expression   | "$e.range"                           | "attribute"
  empty_list       | :expression   | "[]"                                 | "list"
  list             | :expression   | "[$e, $e]"                           | "list"
  tuple            | :tuple        | "$e, $e"                             | "tuple"
  set              | :expression   | "\{$e}"                              | "set"
  dictionary       | :expression   | "\{$e: $e}"                          | "dictionary"
  merged           | :expression   | "\{a: b, **$e}"                      | "dictionary star-unpacking"
  list_of          | :expression   | "[$e for $t in $e]"                  | "comprehension"
  set_of           | :expression   | "\{$e for a in b}"                   | "comprehension"
  dictionary_of    | :expression   | "\{$e: $e for a in b}"               | "comprehension"
  generator        | :expression   | "$e for a in $e"                     | "generator-expression"
  filtered         | :expression   | "[a for a in b if $e]"               | "comprehension filtered-comprehension"
  two_fors         | :expression   | "a for b in c for a in b"            | "generator-expression nested-comprehension"
  async_generator  | :expression   | "a async for a in b"                 | "generator-expression async"
  lambda           | :expression   | "lambda a: $e"                       | "lambda"
  lambda_default   | :expression   | "lambda a=$e: a"                     | "lambda default-parameter"
  lambda_any       | :expression   | "lambda *a: a"                       | "lambda variable-parameters"
  yielded          | :expression   | "yield $e"                           | "yield"
  yielded_from     | :expression   | "yield from a"                       | "yield"
  awaited          | :expression   | "await $e"                           | "async"

  item             | :expression   | "$e[$i]"                             | ""
  target_item      | :target       | "$e[$i]"                             | "item-assignment"
  update_item      | :statement    | "a[b] *= c"                          | "update-assignment arithmetic indexing item-assignment"
  delete_item      | :statement    | "del a[b]"                           | "del indexing"
  whole_slice      | :slice        | ":"                                  | "slicing"
  bounded_slice    | :slice        | "$e:$e"                              | "slicing"
  stepped_slice    | :slice        | "::$e"                               | "slicing slice-step"
  spread_axes      | :axes         | ":, *a"                              | "multi-axis-indexing slicing star-unpacking indexing"
  one_axis         | :axes         | "$a,"                                | "multi-axis-indexing"
  before_slice     | :axes         | "$a, :"                              | "multi-axis-indexing slicing"
  three_axes       | :axes         | ":, $a, $a"                          | "multi-axis-indexing slicing"
}

pub fn Form.has(self, concept: Str) -> Bool { @concepts.words().has(concept) }

pub fn Form.holes(self) -> List<Hole> {
  @template.split('$').list()[1..].map(rest => {
    Hole.all.first_where(hole => hole.letter == Char(rest[0]))
      else panic("each $ has a hole's letter")
  })
}
