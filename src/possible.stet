// Refuses a pattern that asks for something where Python's grammar has no room for it. Like a
// misspelled one, it would never be found, and so every exercise would pass.
part of patterns

pub data Impossible { reason: Text }

pub fn Pattern.check_possible(self, kinds: [Kind]) {
  for label in @labels {
    general = generalize(label)
    is_held = kinds.any(kind => kind.fields.any(field => field.labels.has(general)))
    if not is_held and label != "Module" { fail Impossible { reason: "no code has {label}" } }
  }

  @check_conditions(Set.of(kinds.map(kind => kind.label)), kinds)
}

// `allowed` is what the grammar has room for where this pattern stands.
fn Pattern.check_conditions(self, allowed: Set<Text>, kinds: [Kind]) {
  owners = if @labels.is_empty() { allowed } else { Set.of(@labels) }
  for condition in @conditions {
    fields = fields_of(owners, kinds).filter(field => field.name == condition.field)
    below = labels_within(fields, condition.reach, kinds)
    never_has = "the field {condition.field} never"
    verb = if condition.reach == :child { "holds" } else { "contains" }
    if condition.pattern.labels.first_where(label => not below.has(generalize(label)))
        is some(label) {
      fail Impossible { reason: "{never_has} {verb} {label}" }
    }

    if below.is_empty() { fail Impossible { reason: "{never_has} {verb} anything" } }
    if condition.position is some(at) and at > 0 and not fields.any(field => field.is_list) {
      fail Impossible { reason: "{never_has} has a position {at}" }
    }

    condition.pattern.check_conditions(below, kinds)
  }
}

fn fields_of(labels: Set<Text>, kinds: [Kind]) -> List<Field> {
  kinds.filter(kind => labels.has(kind.label)).flat_map(kind => kind.fields)
}

fn labels_within(fields: [Field], reach: Reach, kinds: [Kind]) -> Set<Text> {
  var found = Set<Text>(), latest = Set.of(fields.flat_map(field => field.labels))
  while not latest.is_empty() {
    found.add_all(latest)
    inner = fields_of(latest.filter(label => reach.looks_inside(label)), kinds)
    latest = Set.of(inner.flat_map(field => field.labels)).difference(found)
  }

  found
}

// Gives the label that stands for this one in a Field.
fn generalize(label: Str) -> Text {
  name = label.strip_prefix("'")?.strip_suffix("'") else return label
  if not name.split('.').all(part => identifiers.may_be_name(part)) { return label }
  if name.has('.') { "'dotted.name'" } else { "'name'" }
}
