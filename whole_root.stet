// The nth root of a big integer, rounded down. The library only has square roots.

part proofs/whole_root

import big { Integer, power }

// Finds the root's leading bits first, since Newton's method creeps unless it starts within about
// one part in `degree` of the answer.
pub fn whole_root(n: Integer, degree: Size) -> Integer {
  require n.sign() >= 0, degree >= 1

  claim result.value() >= 0
  claim power(result.value(), degree) <= n.value() < power(result.value() + 1, degree)

  if n.is_zero() { return copy n }
  dropped = max((n.magnitude.bit_length() / degree - degree.bit_width()) / 2, 1)

  // allow(may-not-terminate): Each call drops some of the root's bits, and about half of a long one's.
  leading = whole_root(n.shr(dropped * degree), degree)

  proof shifted_root_is_above(
    n.value(),
    n.shr(dropped * degree).value(),
    leading.value() + 1,
    dropped,
    degree,
  )
  var root = leading.add_int(1).shl(dropped).sub_int(1)
  loop {
    // No step goes below the answer.
    invariant root.value() >= 0 and n.value() < power(root.value() + 1, degree)
    decreases root.value()

    lesser_power = root.pow(degree - 1)
    excess = lesser_power.mul(root).sub(n)
    if excess.sign() <= 0 { return root }
    step = excess.div_rounded(lesser_power.mul_int(degree), :ceiling)
      else panic("a root that's too high isn't 0")
    proof step_stays_above(n.value(), root.value(), step.value(), degree)
    root = root.sub(step)
  }
}
