import system { FakeLog, FakeStdout }

test "the well is undecided, though its stand-in is under the limit" {
  var stdout = FakeStdout.new()
  code = with Console = edit stdout, Log = FakeLog.new() { main() }
  expect code == 0
  expect stdout.out.utf8_lossy().trim_end() == """
    benzene: 1.2
    toluene: at least 0 and less than 5
    ethylbenzene: at least 0 and less than 0.2
    xylenes: 3.5

    Result:   at least 4.7 and less than 9.9
    Measured: 4.7
    Unknown:  at least 0 and less than 5.2
    Inputs:   2 measured, 2 too low, 0 too high
    Verdict:  undecided, as it could be under or over the limit of 8
    Assumed:  stand-in 7.3 (too low as half the limit, too high as the limit)
    """
}
