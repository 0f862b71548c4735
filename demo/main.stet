// Checks a well's water against a limit on the total of four solvents, in µg/L.

import readings { Instrument, Number, ReportOptions }

data Analysis { solvent: Str, reading: Str, dilution: Int }

const analyses = [
  Analysis { solvent: "benzene", reading: "1.2", dilution: 1 },
  Analysis { solvent: "toluene", reading: "<0.5", dilution: 10 },
  Analysis { solvent: "ethylbenzene", reading: "ND", dilution: 1 },
  Analysis { solvent: "xylenes", reading: "0.35", dilution: 10 },
]

fn main() {
  instrument = Instrument { detection_limit: Number.parse("0.2") }
  var samples = List<readings.Amount>()
  for analysis in analyses {
    sample = readings.parse(analysis.reading, instrument).times(Number.of(analysis.dilution))
    Console.print("{analysis.solvent}: {sample}")
    samples.push(sample)
  }

  // Half the limit would pass this well, but the readings themselves don't.
  options = ReportOptions { limit: Number.of(8), stand_ins: [:half_limit] }
  Console.print("\n{readings.report(readings.total(samples), options)}")
}
