import system { FakeEnv, FakeLog, FakeStdout }

test "the demo's report" {
  var stdout = FakeStdout.new()
  code = with Console = edit stdout, Log = FakeLog.new(), Env = FakeEnv.new() { main() }
  expect code == 0
  expect stdout.out.utf8_lossy().lines() == [
    "        2 places        3 digits  scientific engineering",
    "            0.12           0.125    1.25e-01     125e-03",
    "            0.38           0.375    3.75e-01     375e-03",
    "            2.67            2.67    2.67e+00    2.67e+00",
    "           10.00            10.0    1.00e+01    10.0e+00",
    "         -999.90           -1000   -1.00e+03   -1.00e+03",
    "            0.00       0.0000470    4.70e-05    47.0e-06",
    "    299792458.00       300000000    3.00e+08     300e+06",
    "",
    "            bare         ledger      continental",
    "      1234567.89   1,234,567.89     1.234.567,89",
    "     -1233567.79  (1,233,567.79)   -1.233.567,79",
    "         -999.90        (999.90)         -999,90",
    "           -0.20          (0.20)           -0,20",
    "           -0.00           0.00             0,00",
    "",
    "           ratio         margin           growth",
    "         0.12340         12.34%             +12%",
    "        -0.05600         (5.60%)           -5.6%",
    "        12.34560      1,234.56%           +1200%",
    "        -0.00004          0.00%         -0.0040%",
    "",
    "What 0.1 really is:",
    "0.1000000000000000055511151231257827021181583404541015625",
  ]
}
