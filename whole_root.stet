// The nth root of a big integer, rounded down. The library only has square roots.

import big { Integer }

// Finds the root's leading bits first, since Newton's method creeps unless it starts within about
// one part in `degree` of the answer.
pub fn whole_root(n: Integer, degree: Size) -> Integer {
  require n.sign() >= 0, degree >= 1

  if n.is_zero() { return copy n }
  dropped = max((n.magnitude.bit_length() / degree - degree.bit_width()) / 2, 1)
  leading = whole_root(n.shr(dropped * degree), degree)

  var root = leading.add_int(1).shl(dropped).sub_int(1)
  loop {
    lesser_power = root.pow(degree - 1)
    excess = lesser_power.mul(root).sub(n)
    if excess.sign() <= 0 { return root }
    step = excess.div_rounded(lesser_power.mul_int(degree), :ceiling)
      else panic("a root that's too high isn't 0")
    root = root.sub(step)
  }
}
