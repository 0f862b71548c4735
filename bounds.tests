fn open(at: Int) -> Edge? { Edge { at: Number.of(at), is_closed: false } }
fn closed(at: Int) -> Edge? { Edge { at: Number.of(at), is_closed: true } }

fn span(low: Edge?, high: Edge?) -> Bounds {
  Bounds.between(low, high) else panic("the bounds are empty")
}

test "bounds always hold some value" {
  expect Bounds.between(closed(2), closed(1)) is none
  expect Bounds.between(closed(1), open(1)) is none
  expect Bounds.between(open(1), closed(1)) is none
  expect span(closed(1), closed(1)).exact() == Number.of(1)
  expect span(closed(1), open(2)).exact() is none
}

test "a verdict tells an open end from a closed one" {
  limit = Number.of(5)
  expect span(closed(0), open(5)).verdict(limit) == :under
  expect span(closed(0), closed(5)).verdict(limit) == :at_or_under
  expect span(closed(5), closed(5)).verdict(limit) == :at
  expect span(closed(5), none).verdict(limit) == :at_or_over
  expect span(open(5), none).verdict(limit) == :over
}

test "bounds on both sides of a limit decide nothing" {
  expect span(each(none, open(4)), each(none, open(6))).verdict(Number.of(5)) == :undecided
}
