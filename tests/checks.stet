// How the scripts in test/ fail when an answer is wrong.

data Wrong { what: Text }

// Any values are for the message, which is only put together if the check fails.
pub fn check(what: Str, is_right: Bool, values: [Str] = []) {
  if not is_right { fail Wrong { what: ([what].list() + values).join(", ") } }
}

pub fn check_equal<T: Equal + Shown>(what: Str, expected: T, found: T) {
  if found != expected {
    fail Wrong { what: "{what}: expected {expected}, and found {found}" }
  }
}
