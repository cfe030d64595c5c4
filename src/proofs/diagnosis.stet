// Shows that `explains_better` puts suspects in an order, so that one pass finds the best.
part of diagnosis

proof fn is_transitive(a: Candidate, b: Candidate, c: Candidate) {
  require not explains_better(a, b), not explains_better(b, c)
  claim not explains_better(a, c)

  if a.passes > 0 and b.passes > 0 and c.passes > 0 {
    fractions_are_ordered(
      a.failures * a.failures,
      a.failures + a.passes,
      b.failures * b.failures,
      b.failures + b.passes,
      c.failures * c.failures,
      c.failures + c.passes,
    )
  }
}

// If a/x <= b/y <= c/z, then a/x <= c/z, and those two are equal only if all three are.
proof fn fractions_are_ordered(a: Int, x: Int, b: Int, y: Int, c: Int, z: Int) {
  require x > 0, y > 0, z > 0, a * y <= b * x, b * z <= c * y
  claim a * z <= c * x
  claim if a * z == c * x { a * y == b * x and b * z == c * y }
}
