// Why leading bits put two numbers in their true order.

part of number

proof fn quotients_bracket(x: Fraction, top: Int, bottom: Int, scale: Int) {
  require scale > 0, top == x.top.abs() / scale, bottom * scale <= x.bottom < (bottom + 1) * scale

  claim top >= 0 and bottom >= 0
  claim top * x.bottom <= x.top.abs() * (bottom + 1)
  claim x.top.abs() * bottom < (top + 1) * x.bottom

  prove top * scale <= x.top.abs() < (top + 1) * scale
  prove bottom >= 0
  prove top * x.bottom <= top * scale * (bottom + 1)
  prove x.top.abs() * bottom <= (top + 1) * scale * bottom
}

proof fn brackets_order(a: Leading, b: Leading, x: Fraction, y: Fraction) {
  require a.brackets(x), b.brackets(y)
  require (a.top.value() + 1) * (b.bottom.value() + 1) <= b.top.value() * a.bottom.value()

  claim x.top.abs() * y.bottom < y.top.abs() * x.bottom

  // The top of one bracket is no higher than the bottom of the other.
  prove a.bottom.value() > 0

  above_x = Fraction { top: a.top.value() + 1, bottom: a.bottom.value() }
  below_y = Fraction { top: b.top.value(), bottom: b.bottom.value() + 1 }
  size_x = Fraction { ..x, top: x.top.abs() }
  size_y = Fraction { ..y, top: y.top.abs() }
  prove order(size_x, above_x) < 0 and order(above_x, below_y) <= 0 and order(below_y, size_y) <= 0
  chain(size_x, above_x, below_y)
  chain(size_x, below_y, size_y)
}
