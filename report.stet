// A few lines that tell a reader what is and isn't known about an amount.

part of readings

pub data ReportOptions {
  limit: Number? = none,
  stand_ins: List<Convention> = [],
  digits: Digits = number.default_digits,
}

// The verdict comes from the exact bounds, whatever the digits and the stand-ins are.
pub fn report(subject: Amount, options: ReportOptions = ReportOptions {}) -> Text {
  var lines: List<Text> = [
    "Result:   {subject.bounds.describe(options.digits)}",
    "Measured: {subject.measured.describe(options.digits)}",
    "Unknown:  {subject.unknown().describe(options.digits)}",
    "Inputs:   {subject.counts}",
  ]

  if options.limit is some(limit) {
    lines.push("Verdict:  {verdict_words(subject.verdict(limit), limit)}")
  }

  // An exact result has no unknown portion to stand in for.
  if subject.bounds.exact() is none {
    for convention in options.stand_ins {
      lines.push("Assumed:  {stand_in_words(subject, convention, options.digits)}")
    }
  }

  lines.join("\n")
}

fn verdict_words(verdict: Verdict, limit: Number) -> Text {
  if verdict is :undecided {
    return "undecided, as it could be under or over the limit of {limit}"
  }

  "{verdict} the limit of {limit}"
}

fn stand_in_words(subject: Amount, convention: Convention, digits: Digits) -> Text {
  substitute =
    subject.stand_in(convention) else return "no stand-in with too low as {convention.words}"
  substitute.describe(digits)
}
