// All that the search needs to know about squares.
part of nearest

internal spec fn square(n: Int) -> Int {
  opaque

  claim result >= 0

  n * n
}

proof fn squares_grow(a: Int, b: Int) {
  about square(a), square(b)
  claim (a.abs() < b.abs()) == (square(a) < square(b))
}

internal proof fn squares_fit() {
  claim every n: Int {
    if n.abs() <= 2_100_000_000 { square(n) <= 4_410_000_000_000_000_000 }
  }
}
