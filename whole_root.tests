type Degree = Int where 1 <= it <= 40

test "a root changes just where its power is reached" (high: u64, low: u64, degree: Degree) {
  root = Integer.from_i128(high).shl(64).add(Integer.from_i128(low)).add_int(1)
  expect whole_root(root.pow(degree), degree) == root
  expect whole_root(root.pow(degree).sub_int(1), degree) == root.sub_int(1)
}

test "small numbers have the roots that counting finds" {
  degree = each(1, 2, 3, 7, 10_000)
  var root = Integer.from_int(0)
  for small in 0..300 {
    n = Integer.from_int(small)
    if root.add_int(1).pow(degree) == n { root = root.add_int(1) }
    expect whole_root(n, degree) == root
  }
}
