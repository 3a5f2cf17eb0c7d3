import floatprint { Notation }
import system { FakeStdout }

// What a report prints through a page of this size, and whether it finished.
fn printed(values: [F64], formats: [Format], size: Size) -> (Text, Bool) {
  var stdout = FakeStdout.new(), page = List.filled(size, u8(0))
  sent = with Stdout = edit stdout {
    write_report(values, formats, edit page, true) catch _ { -1 }
  }

  (stdout.out.utf8_lossy(), sent == stdout.out.size)
}

test "a report with long rows is written in full" {
  formats = List.filled(columns, Format { precision: :places(1000) })
  row = List.filled(columns, "0.5{"0".repeat(999)}").join(" ")
  (text, has_finished) = printed(List.filled(20 * columns, 0.5), formats, page_size)
  expect has_finished
  expect text == "{row}\n".repeat(20)
}

test "a row that's longer than the page is refused, even if its number just fits" {
  formats = [Format { precision: :places(2), width: page_size }]
  expect printed([0.5], formats, page_size) == ("", false)
}

type Count = Int where 1 <= it <= 400
type PageSize = Int where 0 <= it <= 4000

data Column { notation: Notation, is_significant: Bool, count: Count, width: Count }

fn Column.format(self) -> Format {
  Format {
    notation: @notation,
    precision: if @is_significant { :significant(@count) } else { :places(@count - 1) },
    width: @width - 1,
  }
}

fn alone(value: F64, format: Format) -> Text {
  var buffer = [u8(0); 1024]
  size = floatprint.write(value, format, edit buffer) catch e { panic("{e}") }
  buffer[..size].utf8_lossy()
}

test "a report is whole or isn't begun, and is whole if the page is ample" (
  drawn: [Column; 3],
  value: F64,
  size: PageSize,
) {
  formats = drawn.map(column => column.format())
  samples = [value, 0.0, -F64.max_value(), -F64.from_bits(1), -9.99e99, -1e-100, -F64.infinity()]
  var values = List<F64>(), expected = ""
  for sample in samples[..] + samples {
    values.grow_by(formats.size, sample)
    expected.add(formats.map(format => alone(sample, format)).join(" ") + "\n")
  }

  // With a count of up to 400, no number takes 800 bytes.
  expect printed(values, formats, 800 * formats.size) == (expected, true)

  longest_row = expected.lines().map(line => line.size + 1).max() else 0
  for room in [size, longest_row - 1, longest_row] {
    outcome = printed(values, formats, room)
    expect outcome == (expected, true) or outcome == ("", false)
  }
}

fn Column.argument(self) -> Text {
  precision = if @is_significant { "significant:{@count}" } else { "places:{@count - 1}" }
  "{@notation.name}:{precision}:{@width - 1}"
}

type Positions = List<u8> where it.size <= 4

// The arguments for these columns, with a --print at each of these positions.
fn command_line(drawn: [Column], prints: Positions) -> List<Text> {
  var args = drawn.map(column => column.argument())
  for at in prints { args.insert(Int(at) % (args.size + 1), "--print") }
  args
}

test "no formats or ten are taken as given, with --print anywhere among them" (
  drawn: [Column; 12],
  prints: Positions,
) {
  for count in 0..=drawn.size {
    args = command_line(drawn[..count], prints)
    should_print = not prints.is_empty()
    if count == 0 {
      formats = parse_arguments(usual_formats).formats
      expect parse_arguments(args) == Options { formats, should_print }
    } else if count == 10 {
      formats = drawn[..count].map(column => column.format())
      expect parse_arguments(args) == Options { formats, should_print }
    } else {
      expect parse_arguments(args) fails BadFormats {}
    }
  }
}

// Every way to leave out a character that isn't a digit, or to put in one that doesn't belong.
fn misspellings(arg: Str) -> List<Text> {
  var all = List<Text>()
  for at in 0..=arg.size {
    for extra in ["x", ":", " ", "."] { all.push("{arg[..at]}{extra}{arg[at..]}") }
    if at < arg.size and not arg[at].is_digit() { all.push("{arg[..at]}{arg[at + 1..]}") }
  }

  all
}

const other_unreadable: List<Text> = [
  "",
  "--",
  "plain:places:2",
  "plain:significant:0:0",
  "plain:places:-1:0",
  "plain:places:2:-1",
  "plain:places:{(1 << 56) + 1}:0",
]

// The error that these arguments get, or none if they're taken.
fn refusal(args: [Text]) -> Text? {
  _ = parse_arguments(args) catch e { return "{e}" }
  none
}

test "the first argument that can't be read is quoted, whatever is around it" (
  drawn: [Column; 11],
  prints: Positions,
  position: u8,
  has_another: Bool,
) {
  unreadable = misspellings("--print") + misspellings(drawn[0].argument()) + other_unreadable
  for count in [10, 0, 9, 11] {
    for arg in unreadable {
      var args = command_line(drawn[..count], prints)
      args.insert(Int(position) % (args.size + 1), arg)
      if has_another { args.push("another") }
      expect refusal(args) is some(error) and error.contains("\"{arg}\"")
    }
  }
}
