// What the scripts share. The package's own tests use `gap` too.

pub data Wrong { what: Text }

pub fn insist(holds: Bool, what: Str) {
  if not holds { fail Wrong { what } }
}

pub fn gap(a: Int, b: Int) -> Int { (a - b).abs() }

pub data Point { x: Int, y: Int }

pub fn blocks_apart(a: Point, b: Point) -> Int { gap(a.x, b.x) + gap(a.y, b.y) }

// Returns `size` points of one long scatter, from its point `first` on.
pub fn scatter(first: Int, size: Size) -> List<Point> {
  List.filled_by(size, at => {
    i = first + at
    Point { x: 7919 * i * i % 100_003, y: 104_729 * (i * i * i % 100_019) % 100_019 }
  })
}
