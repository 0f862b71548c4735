// The verdict that a report prints is the one that people act on, so its words are spelled out
// here.

import readings { Amount, Convention, Digits, ReportOptions, parse, report, total }
import ./helpers { amounts, number, report_line, signed }

fn printed_verdict(subject: Amount, limit: Str, digits: Digits) -> Text? {
  options = ReportOptions { limit: number(limit), stand_ins: copy Convention.all, digits }
  report_line(report(subject, options), "Verdict:")
}

fn verdict_of(reading: Str, limit: Str) -> Text? {
  printed_verdict(parse(reading), limit, each(1, 2, 6))
}

test verdict_of {
  "<0.5", "0.5"     => "under the limit of 0.5"
  "≤0.5", "0.5"     => "at or under the limit of 0.5"
  "0.5", "0.5"      => "at the limit of 0.5"
  "≥2,000", "2,000" => "at or over the limit of 2,000"
  ">2,000", "2,000" => "over the limit of 2,000"
  "<0.5", "0.4"     => "undecided, as it could be under or over the limit of 0.4"
}

test "rounding an inexact result's bounds doesn't change its verdict" {
  sum = total(amounts("1.2345678 ≤1"))
  digits: Digits = each(1, 2, 6)
  expect printed_verdict(sum, "1.2345677", digits) == "over the limit of 1.2345677"
  expect printed_verdict(sum, "1.2345678", digits) == "at or over the limit of 1.2345678"
  expect printed_verdict(sum, "2.2345678", digits) == "at or under the limit of 2.2345678"
  expect printed_verdict(sum, "2.2345679", digits) == "under the limit of 2.2345679"
}

test "the limit is never rounded, whatever the verdict is" {
  limit = "0.123456789"
  expect verdict_of(limit, limit) == "at the limit of 0.123456789"
  expect verdict_of("<1", limit)
    == "undecided, as it could be under or over the limit of 0.123456789"
}

test "a limit that has no decimal is printed as a fraction" {
  options = ReportOptions { limit: readings.Number.fraction(-1, 3), digits: 2 }
  expect report_line(report(signed("<-1"), options), "Verdict:") == "under the limit of -1/3"
}
