import system { FakeLog, FakeStdout }

test "the demo prints the first three modes" {
  var stdout = FakeStdout.new()
  code = with Console = edit stdout, Log = FakeLog.new() { main() }
  expect code == 0
  expect stdout.out.utf8_lossy().lines()[1..] == [
    " 3.83170597020751231561    4183 Hz   1.000   0.783   0.273  -0.214  -0.403",
    " 7.01558666981561875354    7660 Hz   1.000   0.367  -0.381  -0.089   0.300",
    "10.17346813506272207719   11107 Hz   1.000  -0.070  -0.149   0.247  -0.250",
  ]
}
