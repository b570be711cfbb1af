import ./booking { Booking, Place }
import ./samples { edit_of }

// Numbers that tie or don't fit in an Int, and characters from both sides of the digits.
const pieces: List<Text> = [
  "0", "1", "9", "09", "10", "99999999999999999999", " ", "/", ":", "a", "é", "٣",
]

fn text_of(drawn: [u8]) -> Text {
  drawn.first_items(4).map(at => copy pieces[Int(at) % pieces.size]).join("")
}

// Once all numbers are equally wide, they compare as text just as they do as numbers.
fn with_wide_numbers(line: Str) -> Text {
  var wide = "", number = ""
  for char in line.chars {
    if char is '0'..='9' {
      number.push_char(char)
      continue
    }

    if not number.is_empty() { wide.add(replace(edit number, "").pad_start(100, '0')) }
    wide.push_char(char)
  }

  expect number.is_empty()
  wide
}

fn expect_in_order(lines: [Text]) {
  expect lines == lines.sorted_by(line => (with_wide_numbers(line), copy line))
}

test "lines are sorted with their numbers as numbers, and then as text" (
  drawn: List<(List<u8>, List<u8>)>,
) {
  // A zero in front makes lines that tie.
  zeros = each(["", "0"], ["0", ""])
  var program = Program(), warnings = Warnings {}
  for (talk_pieces, slot_pieces) in drawn {
    for zero in zeros {
      slot = zero + text_of(slot_pieces)
      change = edit_of(1, "ann", zero + text_of(talk_pieces), slot)
      program.apply(change)
      warnings.overruled.push(change)
      warnings.double_booked.get_or_insert(slot, Booking()).add(Place { origin: 0, at: 0 }, change)
    }
  }

  expect_in_order(program_lines(program))
  expect_in_order(warning_lines(warnings))
}

expect in_reading_order(["é10", "é9", "0é"]) == ["0é", "é9", "é10"]
