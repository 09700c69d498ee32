// Why a turn between two rotations is never zero.

part of between

// Whether the ends are unit quaternions that are hardly over 90 degrees apart at most. That holds
// for both ways around at half a turn.
spec fn Arc.is_short(self) -> Bool {
  opaque
  is_unit(@from, 1e-6) and is_unit(@to, 1e-6) and dot(@from, @to) >= -2e-6
}

proof fn negating_keeps_length(q: Vec4<F64>) {
  require is_within(q, 1.1)

  spec negated = Vec4 { x: -q.x, y: -q.y, z: -q.z, w: -q.w }

  claim dot(negated, negated) == dot(q, q)

  squares_alike(q.x)
  squares_alike(q.y)
  squares_alike(q.z)
  squares_alike(q.w)
}

proof fn squares_alike(part: F64) { claim identical(-part * -part, part * part) }

spec fn is_within(q: Vec4<F64>, limit: F64) -> Bool {
  q.x.abs() <= limit and q.y.abs() <= limit and q.z.abs() <= limit and q.w.abs() <= limit
}

spec fn is_unit(q: Vec4<F64>, error: F64) -> Bool {
  is_within(q, 1.1) and 1.0 - error <= dot(q, q) <= 1.0 + error
}

// Claims use this in place of `Vec4.dot`. If they called that, a program that imports the package
// and runs it too couldn't prove the package's guards.
spec fn dot(a: Vec4<F64>, b: Vec4<F64>) -> F64 { a.x * b.x + a.y * b.y + a.z * b.z + a.w * b.w }

proof fn cosine_is_in_range(a: Vec4<F64>, b: Vec4<F64>) {
  require is_unit(a, 1e-4), is_unit(b, 1e-4)
  claim dot(a, b) <= 1.001
}

proof fn has_length(q: Vec4<F64>) {
  require is_within(q, 1.0001), not is_within(q, 0.999)
  claim 0.99 <= dot(q, q) <= 4.1
}

proof fn is_a_ratio(part: F64, largest: F64) {
  require 1e-46 <= largest <= 4e38, part.abs() <= largest
  claim (part / largest).abs() <= 1.0001
  claim if part.abs() == largest { (part / largest).abs() > 0.999 }
}

proof fn undoes_its_length(square: F64) {
  require 0.99 <= square <= 4.1

  spec scale = 1.0 / square.sqrt()

  claim 0.4 <= scale <= 1.01
  claim (square * scale * scale - 1.0).abs() <= 1e-9
}

proof fn scaling_squares(q: Vec4<F64>, square: F64, scale: F64) {
  require is_within(q, 1.0001), square == dot(q, q), 0.4 <= scale <= 1.01
  require (square * scale * scale - 1.0).abs() <= 1e-9
  claim is_unit(Vec4 { x: q.x * scale, y: q.y * scale, z: q.z * scale, w: q.w * scale }, 1e-6)
}
