// What the tests' Python can parse. test/newer_pythons.sh runs some of them with other versions.
import ./syntax { Python }

// Python 3.12 added type statements and type parameters.
pub fn is_at_least_3_12() -> Bool { Python.kinds().any(kind => kind.label == "TypeAlias") }

// Python 3.13 added the defaults of type parameters.
pub fn is_at_least_3_13() -> Bool {
  Python.kinds().any(kind => kind.fields.any(field => field.name == "default_value"))
}
