fn root_of(text: Str) -> Root {
  Root.of_product(text.words().map(word => Number.parse(word)))
}

fn described(text: Str, digits: Digits) -> Text { root_of(text).describe(digits) }

test described {
  "2 8", 6                 => "4"
  "2 3", 6                 => "about 2.44949"
  "2 3", 30                => "about 2.44948974278317809819728407471"
  "0 3", 1                 => "0"
  "2e-20 3e-20", 3         => "about 0.0000000000000000000245"
  "2e9 3e9", 3             => "about 2,449,489,743"
  "0.25 25", 1             => "about 2"
  "0.25 25.00000000001", 1 => "about 3"
  "0.25 49", 1             => "about 4"
  "0.25 48.99999999999", 1 => "about 3"
  "10 9.99999999999", 6    => "about 10"
  "10 10.00000000001", 6   => "about 10"
}

test "a root is above every negative number, even one whose square is the product" {
  expect root_of("2 8").compare(Number.of(each(-4, -5))) == 1
  expect root_of("0 8").compare(Number.of(-1)) == 1
}

test "a root that's just beside a power of ten is rounded on its own side of it" {
  expect "{root_of("10 9.99999999999").bounds(3)}" == "more than 9.99 and less than 10"
  expect "{root_of("10 10.00000000001").bounds(3)}" == "more than 10 and less than 10.1"
}

type Exponent = Int where -30 <= it <= 30
type Degree = Int where 1 <= it <= 9
type FewDigits = u16 where 1 <= it <= 7

test "a root that's a fraction rounds just as that fraction does" (
  units: u16,
  divisor: Degree,
  exponent: Exponent,
  degree: Degree,
  digits: FewDigits,
) {
  value = Number.parse("{units}e{exponent}").divided_by(Number.of(divisor)) else panic("it isn't 0")
  root = Root.of_product(List.filled(degree, value))
  expect root.compare(value) == 0
  expect root.describe(digits) == value.describe(digits)
  expect root.bounds(digits) == Bounds.exactly(value).rounded(digits)
}

type Places = Int where 0 <= it <= 3_000

test "a root compares exactly with a long number, however close that is" (
  units: u16,
  divisor: Degree,
  exponent: Exponent,
  degree: Degree,
  places: Places,
) {
  value = Number.parse("{units}e{exponent}").divided_by(Number.of(divisor)) else panic("it isn't 0")
  root = Root.of_product(List.filled(degree, value))

  // The gap is long even where it's wide.
  gap = Number.parse("1e-{places}").plus(Number.parse("1e-4000"))
  expect root.compare(value.plus(gap)) == -1 and root.compare(value.minus(gap)) == 1
}

test "a root can equal a long number" {
  value = Number.parse("0.{"7".repeat(2_000)}")
  expect Root.of_product(List.filled(each(1, 2, 5), value)).compare(value) == 0
}
