// The percentage of what came into a treatment works that didn't go out.

part of readings

// Returns (influent - effluent) / influent × 100. An influent that might be 0, such as "<5", is
// taken to be its other values. Returns none if it's exactly 0.
pub fn percent_removal(influent: Amount, effluent: Amount) -> Amount? {
  // This form uses the influent once. Using it twice would give it two true values.
  remaining = try effluent.bounds.divided_by(influent.bounds)
  range = Bounds.exactly(Number.of(100)).plus(remaining.times(Number.of(-100)))

  // From the measured portions, an effluent that's too low to read would give 100% measured.
  measured = range.exact() else Number.of(0)

  Amount.from_parts(range, measured, influent.counts.plus(effluent.counts), convention => {
    came_in = try influent.substituted(convention)
    went_out = try effluent.substituted(convention)
    (try came_in.minus(went_out).divided_by(came_in)).times(Number.of(100))
  })
}
