// Prints a small report, with each line built in one buffer on the stack.

import floatprint { Format }
import ../support/arguments

const columns = [
  Format { precision: :places(2), width: 16 },
  Format { precision: :significant(3), width: 16 },
  Format { notation: :scientific, precision: :places(2), width: 12 },
  Format { notation: :engineering, precision: :significant(3), width: 12 },
]

const amount = Format { precision: :places(2), width: 16 }

const ledger_columns = [
  amount,
  Format { ..amount, separator: :comma, sign: :parentheses, unsigned_zero: true },
  Format { ..amount, separator: :point, mark: :comma, unsigned_zero: true },
]

const percentage_columns = [
  Format { precision: :places(5), width: 16 },
  Format { ..amount, percent: true, separator: :comma, sign: :parentheses, unsigned_zero: true },
  Format { precision: :significant(2), width: 16, percent: true, sign: :plus },
]

fn print_row(value: F64, formats: [Format]) {
  var line = [u8(0); 80], size = 0
  for format in formats { size += floatprint.write(value, format, edit line[size..]) }
  Console.print(line[..size].utf8_lossy())
}

// A buffer that's too short is told how long to be. That can be more than any machine holds, so
// if `places` came from input, this would need a limit on it or on `short.needed`.
fn print_in_full(value: F64, places: Size) {
  format = Format { precision: :places(places) }
  var buffer = List.filled(16, u8(0))
  size = floatprint.write(value, format, edit buffer) catch short {
    buffer.grow_to(short.needed, 0)
    floatprint.write(value, format, edit buffer)
  }

  Console.print(buffer[..size].utf8_lossy())
}

fn main() {
  arguments.refuse_any()

  Console.print("        2 places        3 digits  scientific engineering")
  for value in [0.125, 0.375, 2.675, 9.996, -999.9, 0.000_047, 299_792_458.0] {
    print_row(value, columns)
  }

  // These balance, but their sum is just below zero.
  entries = [1_234_567.89, -1_233_567.79, -999.9, -0.2]
  Console.print("\n            bare         ledger      continental")
  for value in entries[..] + [entries.sum()] { print_row(value, ledger_columns) }

  Console.print("\n           ratio         margin           growth")
  for ratio in [0.1234, -0.056, 12.3456, -0.000_04] { print_row(ratio, percentage_columns) }

  Console.print("\nWhat 0.1 really is:")
  print_in_full(0.1, 55)
}
