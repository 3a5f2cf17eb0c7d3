import system { FakeStdout }

// What a report prints through a page of this size, and whether it finished.
fn printed(values: [F64], formats: [Format], size: Size) -> (Text, Bool) {
  var stdout = FakeStdout.new(), page = List.filled(size, u8(0))
  sent = with Stdout = edit stdout {
    write_report(values, formats, edit page, true) catch _ { -1 }
  }

  (stdout.out.utf8_lossy(), sent == stdout.out.size)
}

test "a report with long rows is written in full" {
  formats = List.filled(columns, Format { precision: :places(1000) })
  row = List.filled(columns, "0.5{"0".repeat(999)}").join(" ")
  (text, has_finished) = printed(List.filled(20 * columns, 0.5), formats, page_size)
  expect has_finished
  expect text == "{row}\n".repeat(20)
}

test "a row that's longer than the page is refused, even if its number just fits" {
  formats = [Format { precision: :places(2), width: page_size }]
  expect printed([0.5], formats, page_size) == ("", false)
}
