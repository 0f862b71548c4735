// A few lines that tell a reader what is and isn't known about a result.

part of readings

pub data ReportOptions {
  limit: Number? = none,
  stand_ins: List<Convention> = [],
  digits: Digits = number.default_digits,
}

// Reports on an Amount or a GeometricMean. The verdict comes from the exact bounds, whatever the
// digits and the stand-ins are.
pub fn report(subject: any Reportable, options: ReportOptions = ReportOptions {}) -> Text {
  found = subject.findings(options)
  var lines: List<Text> = [
    "Result:   {found.result}",
    "Measured: {found.measured}",
    "Unknown:  {found.unknown.describe(options.digits)}",
    "Inputs:   {found.counts}",
  ]

  if found.verdict is some(words) { lines.push("Verdict:  {words}") }
  for words in found.stand_ins { lines.push("Assumed:  {words}") }

  lines.join("\n")
}

fn verdict_words(verdict: Verdict, limit: Number) -> Text {
  if verdict is :undecided {
    return "undecided, as it could be under or over the limit of {limit}"
  }

  "{verdict} the limit of {limit}"
}

trait Reportable { findings(self, options: ReportOptions) -> Findings }

// It only has the verdict and the stand-ins that the options asked for.
data Findings {
  result: Text,
  measured: Text,
  unknown: Bounds,
  counts: Counts,
  verdict: Text?,
  stand_ins: List<Text>,
}

pub amount.Amount is Reportable {
  fn findings(self, options: ReportOptions) -> Findings {
    Findings {
      result: @bounds.describe(options.digits),
      measured: @measured.describe(options.digits),
      unknown: @unknown(),
      counts: @counts,
      verdict: options.limit.map(limit => verdict_words(@verdict(limit), limit)),
      stand_ins: @stand_ins.describe(options.stand_ins, value => value.describe(options.digits)),
    }
  }
}

pub GeometricMean is Reportable {
  fn findings(self, options: ReportOptions) -> Findings {
    Findings {
      result: @describe(options.digits),
      measured: @measured().describe(options.digits),
      unknown: @unknown(options.digits),
      counts: @counts,
      verdict: options.limit.map(limit => verdict_words(@verdict(limit), limit)),
      stand_ins: @stand_ins.describe(options.stand_ins, value => value.describe(options.digits)),
    }
  }
}
