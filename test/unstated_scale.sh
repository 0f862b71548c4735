#!/bin/sh
# A Reading doesn't know its scale, so a program that makes one into an Amount has to state it.
# Checks that such a program is accepted with the scale, and refused without it.
set -eu

mkdir -p tmp
program=tmp/unstated_scale.stet
trap 'rm -f "$program"' EXIT

check_with() {
  cat > "$program" <<END
import ../readings { Amount, Instrument, Reading }

fn main() {
  thermometer = Instrument { scale: :signed }
  reading = Reading.parse("<5", thermometer)
  Console.print("{Amount.of($1)}")
}
END
  stet check "$program"
}

check_with "reading, thermometer.scale"
if check_with "reading"; then
  echo "Amount.of assumed a scale that its caller didn't state" >&2
  exit 1
fi
