fn why_refused(file: [u8]) -> Text {
  _ = read(file) catch e { return e.public_message() }
  "it was accepted"
}

test "currents are read in order, however a whole number is spelled" {
  expect read("12\n-7\n+3\n0\n1.5e3\n40.000\n-1000000000000") == [12, -7, 3, 0, 1500, 40, -one_amp]
}

test "a byte-order mark, comments, the heading, spaces and CR LF are allowed" {
  expect read("\u{feff}# cell 3\r\n\r\nCurrent_pA\r\n 1\t\r\n# marker\r\n2\r\n\r\n\r\n") == [1, 2]
}

test "a comment needn't be UTF-8" { expect read(concat(["# 5 ", [0xb5], "M\n7\n"])) == [7] }

test "a line that isn't one whole current is refused by its number" {
  line = each("1.5", "1.2e-9", "0.1,5", "1 2", "NaN", "1000000000001", "1e999", "current_pA", "-")
  expect why_refused("# note\n1\n{line}\n2\n")
    == "file: line 3 must be one current in whole picoamps, within ±1 A"
}

test "a heading in another unit is refused" {
  expect why_refused("current_nA\n1\n").starts_with("file: line 1 ")
}

test "a blank line between samples is refused" {
  expect why_refused("1\n\n\n2\n") == "file: line 2 is blank, so a sample may be missing"
}

test "any currents are read back" (currents: List<Picoamps>) {
  expect read(currents.map(current => "{current}\n").join("")) == currents
}

test "any bytes are read or refused" (file: List<u8>) {
  _ = read(file) catch e {
    expect e.status == 400 and error.field_of(e) == "file"
    return
  }
}
