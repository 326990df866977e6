// What the scripts share. The package's own tests use `gap` too.

pub data Wrong { what: Text }

pub fn insist(holds: Bool, what: Str) {
  if not holds { fail Wrong { what } }
}

pub fn gap(a: Int, b: Int) -> Int { (a - b).abs() }
