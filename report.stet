// A few lines that tell a reader what is and isn't known about a result.

part of readings

pub data ReportOptions {
  limit: Number? = none,
  stand_ins: List<Convention> = [],
  digits: Digits = number.default_digits,
}

// Reports on an Amount or a GeometricMean. The verdict comes from the exact bounds, whatever the
// digits and the stand-ins are.
pub fn report(subject: any Reportable, options: ReportOptions = ReportOptions {}) -> Text {
  found = subject.findings(options.digits)
  var lines: List<Text> = [
    "Result:   {found.result}",
    "Measured: {found.measured}",
    "Unknown:  {found.unknown.describe(options.digits)}",
    "Inputs:   {found.counts}",
  ]

  if options.limit is some(limit) {
    lines.push("Verdict:  {verdict_words(subject.verdict_against(limit), limit)}")
  }

  // An exact result has no unknown portion to stand in for.
  if found.unknown.exact() is none {
    for convention in options.stand_ins {
      words = subject.stand_in_words(convention, options.digits)
        else "no stand-in with too low as {convention.words}"
      lines.push("Assumed:  {words}")
    }
  }

  lines.join("\n")
}

fn verdict_words(verdict: Verdict, limit: Number) -> Text {
  if verdict is :undecided {
    return "undecided, as it could be under or over the limit of {limit}"
  }

  "{verdict} the limit of {limit}"
}

trait Reportable {
  findings(self, digits: Digits) -> Findings
  verdict_against(self, limit: Number) -> Verdict
  stand_in_words(self, convention: Convention, digits: Digits) -> Text?
}

data Findings { result: Text, measured: Text, unknown: Bounds, counts: Counts }

pub amount.Amount is Reportable {
  fn findings(self, digits: Digits) -> Findings {
    Findings {
      result: @bounds.describe(digits),
      measured: @measured.describe(digits),
      unknown: @unknown(),
      counts: @counts,
    }
  }

  fn verdict_against(self, limit: Number) -> Verdict { @verdict(limit) }

  fn stand_in_words(self, convention: Convention, digits: Digits) -> Text? {
    @stand_in(convention)?.describe(digits)
  }
}

pub GeometricMean is Reportable {
  fn findings(self, digits: Digits) -> Findings {
    Findings {
      result: @describe(digits),
      measured: @measured().describe(digits),
      unknown: @unknown(digits),
      counts: @counts,
    }
  }

  fn verdict_against(self, limit: Number) -> Verdict { @verdict(limit) }

  fn stand_in_words(self, convention: Convention, digits: Digits) -> Text? {
    @stand_in(convention)?.describe(digits)
  }
}
