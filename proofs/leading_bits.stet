// Why leading bits put two numbers in their true order.

part of number

proof fn quotients_bracket(x: Fraction, top: Int, bottom: Int, scale: Int) {
  require scale > 0, top == x.top.abs() / scale, bottom * scale <= x.bottom < (bottom + 1) * scale

  claim top >= 0 and bottom >= 0
  claim top * x.bottom <= x.top.abs() * (bottom + 1)
  claim x.top.abs() * bottom < (top + 1) * x.bottom
}

// The top of one bracket is no higher than the bottom of the other.
proof fn brackets_order(a: Leading, b: Leading, x: Fraction, y: Fraction) {
  require a.brackets(x), b.brackets(y)
  require (a.top.value() + 1) * (b.bottom.value() + 1) <= b.top.value() * a.bottom.value()

  claim x.top.abs() * y.bottom < y.top.abs() * x.bottom
}
