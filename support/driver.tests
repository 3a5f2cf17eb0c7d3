import system { FakeLog, FakeStdin, FakeStdout }

data Outcome { code: u8 = 0, printed: Text = "", errors: List<Text> = [] }

fn run(input: Str) -> Outcome {
  var stdout = FakeStdout.new(), log = FakeLog.new()
  code = with Stdin = FakeStdin.new(input), Console = edit stdout, Log = edit log { main() }
  Outcome { code, printed: stdout.out.utf8_lossy(), errors: log.lines }
}

fn refused_at(number: Int) -> Outcome {
  Outcome { code: 1, errors: ["error: BadLine \{ number: {number} }"] }
}

test "a line asks for a percentage or a value, and for nothing else" {
  half = "4602678819172646912 plain places 2 0 zeros no_separator point minus signed"
  expect run("{half} percent\n") == Outcome { printed: "50.00%\n" }
  expect run("{half} value\n") == Outcome { printed: "0.50\n" }
  expect run("{half} precent\n") == refused_at(1)
}

test "a line asks for a zero that's unsigned or signed, and for nothing else" {
  minus_zero = "9223372036854775808 plain places 2 0 zeros no_separator point minus"
  expect run("{minus_zero} unsigned value\n") == Outcome { printed: "0.00\n" }
  expect run("{minus_zero} signed value\n") == Outcome { printed: "-0.00\n" }
  expect run("{minus_zero} unsgned value\n") == refused_at(1)
}
