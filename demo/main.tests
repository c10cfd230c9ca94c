import system { FakeLog, FakeStdout }

test "the demo prints the rigid pipe's modes up to 6000 Hz" {
  var stdout = FakeStdout.new()
  code = with Console = edit stdout, Log = FakeLog.new() { main() }
  expect code == 0
  expect stdout.out.utf8_lossy().lines()[1..] == [
    "    1       1  1.84118378134065930264    2010 Hz   0.000   0.224   0.413   0.538   0.582",
    "    2       1  3.05423692822714032276    3335 Hz   0.000   0.069   0.239   0.412   0.486",
    "    0       1  3.83170597020751231561    4183 Hz   1.000   0.783   0.273  -0.214  -0.403",
    "    3       1  4.20118894121052849619    4587 Hz   0.000   0.023   0.145   0.335   0.434",
    "    4       1  5.31755312608399435036    5806 Hz   0.000   0.007   0.090   0.279   0.400",
    "    1       2  5.33144277352503263688    5821 Hz   0.000   0.529   0.452  -0.066  -0.346",
  ]
}
