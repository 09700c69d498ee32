test "a rotation is refused or normalized just as extra/space would do it" (parts: [F32; 4]) {
  [x, y, z, w] = parts
  expected = Quat { parts: [F64(x), F64(y), F64(z), F64(w)] }.normalize()

  transform = Transform { ..Transform.identity(), turn: Quat { parts } }
  actual: Quat<F64>? = {
    check_pose([transform], 1)
    normalized(transform).turn
  } catch _ {
    none
  }

  expect actual == expected
}
