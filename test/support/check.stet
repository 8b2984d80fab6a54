// The scripts are built as programs, so they use this where a test would use `expect`.

pub fn check(holds: Bool, what: Str) {
  if not holds { panic("expected that {what}") }
}
