// Why Newton's method starts above a root, and never steps below it.

part of whole_root

pub proof fn powers_multiply(a: Int, b: Int, n: Int) {
  claim power(a * b, n) == power(a, n) * power(b, n)
  decreases max(n, 0)

  if n > 0 { powers_multiply(a, b, n - 1) }
}

pub proof fn powers_keep_order(a: Int, b: Int, n: Int) {
  require a >= 0, b >= 0, n >= 1
  claim (power(a, n) - power(b, n)).sign() == (a - b).sign()
  decreases n

  if n > 1 { powers_keep_order(a, b, n - 1) }
}

proof fn powers_nest(a: Int, m: Int, n: Int) {
  require m >= 0, n >= 0
  claim power(power(a, m), n) == power(a, m * n)
  decreases n

  if n > 0 {
    powers_nest(a, m, n - 1)
    big.exponents_add(a, m, m * (n - 1))
  }
}

proof fn shifted_root_is_above(n: Int, shifted: Int, above: Int, dropped: Int, degree: Int) {
  require dropped >= 0, degree >= 1
  require n < (shifted + 1) * power(2, dropped * degree), shifted < power(above, degree)
  claim n < power(above * power(2, dropped), degree)

  powers_multiply(above, power(2, dropped), degree)
  powers_nest(2, dropped, degree)
}

proof fn power_is_above_tangent(x: Int, y: Int, n: Int) {
  require x >= 0, y >= 0, n >= 1
  claim power(y, n) >= power(x, n) + n * power(x, n - 1) * (y - x)
  decreases n

  if n > 1 {
    power_is_above_tangent(x, y, n - 1)

    // This is how far y times the previous tangent is above this one.
    base = power(x, n - 2)
    prove (n - 1) * base * ((y - x) * (y - x)) >= 0
  }
}

proof fn step_stays_above(n: Int, root: Int, step: Int, degree: Int) {
  spec slope = power(root, degree - 1) * degree
  spec excess = power(root, degree) - n

  require n >= 0, root >= 0, degree >= 1, excess > 0
  require (step - 1) * slope < excess <= step * slope

  claim 1 <= step <= root and n < power(root - step + 1, degree)

  power_is_above_tangent(root, root - step + 1, degree)
}
