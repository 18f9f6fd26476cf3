fn residue(n: Int) -> Residue { Residue.from_int(n) }

test "arithmetic wraps around at the prime" {
  expect prime == 2_305_843_009_213_693_951
  expect residue(-1).value == prime - 1 and residue(prime).value == 0
  expect residue(-1).plus(residue(1)) == residue(0)
  expect residue(-1).times(residue(-1)) == residue(1)
  expect residue(1 << 60).times(residue(4)) == residue(2)
  expect residue(0).negated() == residue(0)
  expect "{residue(42)}" == "42"
}

test "division undoes multiplication, except by zero" (a: Residue, b: Residue) {
  expect a.times(b).over(b) == if b.value == 0 { none } else { some(a) }
}
