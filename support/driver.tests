import system { FakeEnv, FakeLog, FakeStdin, FakeStdout }

with Env = FakeEnv.new()

data Outcome { code: u8 = 0, printed: Text = "", errors: List<Text> = [] }

fn run(input: Str) -> Outcome {
  var stdout = FakeStdout.new(), log = FakeLog.new()
  code = with Stdin = FakeStdin.new(input), Console = edit stdout, Log = edit log { main() }
  Outcome { code, printed: stdout.out.utf8_lossy(), errors: log.lines }
}

fn refused_at(number: Int) -> Outcome {
  Outcome { code: 1, errors: ["error: BadLine \{ number: {number} }"] }
}

test "a line asks for a percentage or a value, and for nothing else" {
  half = "4602678819172646912 plain places 2 0 zeros no_separator point minus signed"
  expect run("{half} percent\n") == Outcome { printed: "50.00%\n" }
  expect run("{half} value\n") == Outcome { printed: "0.50\n" }
  expect run("{half} precent\n") == refused_at(1)
}

test "a line asks for a zero that's unsigned or signed, and for nothing else" {
  minus_zero = "9223372036854775808 plain places 2 0 zeros no_separator point minus"
  expect run("{minus_zero} unsigned value\n") == Outcome { printed: "0.00\n" }
  expect run("{minus_zero} signed value\n") == Outcome { printed: "-0.00\n" }
  expect run("{minus_zero} unsgned value\n") == refused_at(1)
}

// What can be in each of a line's columns. A 7 stands for any number.
const columns: List<Text> = [
  "7",
  "plain scientific engineering",
  "places significant",
  "7",
  "7",
  "spaces_before spaces_after zeros",
  "no_separator comma point space apostrophe",
  "point comma",
  "minus plus space parentheses",
  "signed unsigned",
  "value percent",
]

// The separator and the mark can't be the same.
fn is_readable(line: Str) -> Bool {
  words = line.words().list()
  if words.size != columns.size or words[6] == words[7] { return false }
  for at, word in words {
    if not columns[at].words().has(word) { return false }
  }

  true
}

// The word, and what someone might type for it.
fn with_slips(word: Str) -> List<Text> {
  var all: List<Text> = [word, "", "{word} {word}", "{word}s", word.upper_ascii()]
  for at in 0..word.size {
    all.push("{word[..at]}{word[at + 1..]}")
    all.push("{word[..at]}x{word[at..]}")
  }

  all
}

test "a line is refused by its number unless each word is one that its column has" {
  column = each(0..columns.size)
  good = "7 scientific places 7 7 zeros space point minus signed value"
  printed = run(good).printed
  var words = good.words().map(word => "{word}")
  for word in columns.join(" ").words().list().flat_map(word => with_slips(word)) {
    words[column] = word
    line = words.join(" ")
    outcome = run("{good}\n{line}\n{good}\n")
    if is_readable(line) {
      expect outcome.code == 0 and outcome.printed.lines().size == 3
    } else {
      expect outcome == Outcome { ..refused_at(2), printed }
    }
  }
}
