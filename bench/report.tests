import system { FakeStdout }

// What a report prints through a page of this size, and whether it finished.
fn printed(values: [F64], formats: [Format], size: Size) -> (Text, Bool) {
  var stdout = FakeStdout.new(), page = List.filled(size, u8(0))
  sent = with Stdout = edit stdout {
    write_report(values, formats, edit page, true) catch _ { -1 }
  }

  (stdout.out.utf8_lossy(), sent == stdout.out.size)
}

test "a report with long rows is written in full" {
  formats = List.filled(columns, Format { precision: :places(1000) })
  row = List.filled(columns, "0.5{"0".repeat(999)}").join(" ")
  (text, has_finished) = printed(List.filled(20 * columns, 0.5), formats, page_size)
  expect has_finished
  expect text == "{row}\n".repeat(20)
}

test "a row that's longer than the page is refused, even if its number just fits" {
  formats = [Format { precision: :places(2), width: page_size }]
  expect printed([0.5], formats, page_size) == ("", false)
}

type Count = Int where 1 <= it <= 400
type PageSize = Int where 0 <= it <= 4000

data Column { notation: Notation, is_significant: Bool, count: Count, width: Count }

fn Column.format(self) -> Format {
  Format {
    notation: @notation,
    precision: if @is_significant { :significant(@count) } else { :places(@count - 1) },
    width: @width - 1,
  }
}

fn alone(value: F64, format: Format) -> Text {
  var buffer = [u8(0); 1024]
  size = floatprint.write(value, format, edit buffer) catch e { panic("{e}") }
  buffer[..size].utf8_lossy()
}

test "a report is whole or isn't begun, and is whole if the page is ample" (
  drawn: [Column; 3],
  value: F64,
  size: PageSize,
) {
  formats = drawn.map(column => column.format())
  samples = [value, 0.0, -F64.max_value(), -F64.from_bits(1), -9.99e99, -1e-100, -F64.infinity()]
  var values = List<F64>(), expected = ""
  for sample in samples[..] + samples {
    values.grow_by(formats.size, sample)
    expected.add(formats.map(format => alone(sample, format)).join(" ") + "\n")
  }

  // With a count of up to 400, no number takes 800 bytes.
  expect printed(values, formats, 800 * formats.size) == (expected, true)

  longest_row = expected.lines().map(line => line.size + 1).max() else 0
  for room in [size, longest_row - 1, longest_row] {
    outcome = printed(values, formats, room)
    expect outcome == (expected, true) or outcome == ("", false)
  }
}
