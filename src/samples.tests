fn why_refused(file: [u8]) -> Text {
  _ = read(file) catch e { return e.public_message() }
  "it was accepted"
}

test "currents are read in order, however a whole number is spelled" {
  expect read("12\n-7\n+3\n0\n1.5e3\n40.000\n-1000000000000") == [12, -7, 3, 0, 1500, 40, -one_amp]
}

test "a byte-order mark, comments, the heading, spaces and CR LF are allowed" {
  expect read("\u{feff}# cell 3\r\n\r\nCurrent_pA\r\n 1\t\r\n# marker\r\n2\r\n\r\n\r\n") == [1, 2]
}

test "a comment needs no space after its #, and above the heading it may be one word" {
  expect read("#\n#Date: 2027-01-07\n#Rate\t400\n1\n#cell off\n2\n#end\n") == [1, 2]
  expect read("#####\n#rate=400\n\ncurrent_pA\n1\n") == [1]
}

test "a comment needn't be UTF-8" { expect read(concat(["# 5 ", [0xb5], "M\n7\n"])) == [7] }

test "a line that isn't one whole current is refused by its number" {
  line = each("1.5", "1.2e-9", "0.1,5", "1 2", "NaN", "1000000000001", "1e999", "current_pA", "-")
  expect why_refused("# note\n1\n{line}\n2\n")
    == "file: line 3 must be one current in whole picoamps, within ±1 A"
}

test "a heading in another unit is refused" {
  expect why_refused("current_nA\n1\n").starts_with("file: line 1 ")
}

test "a blank line between samples is refused" {
  expect why_refused("1\n\n\n2\n")
    == "file: line 2 has no current and isn't a comment, so a sample may be missing"
}

test "any currents are read back" (currents: List<Picoamps>) {
  expect read(currents.map(current => "{current}\n").join("")) == currents
}

test "any bytes are read or refused" (file: List<u8>) {
  _ = read(file) catch e {
    expect e.status == 400 and error.field_of(e) == "file"
    return
  }
}

// Whatever is around it, a sample that's lost may cut a run short, but mustn't move the others.
test "no sample moves when another is lost" (first: Picoamps, rest: List<Picoamps>, pick: Size) {
  currents = [first] + rest
  lost = pick % currents.size
  var lines = currents.map(current => "{current}")
  lines[lost] =
    each("", " \t", "#N/A", "#DIV/0!", "#Н/Д", "####", "#{lines[lost]}", "# note\r{lines[lost]}")
  top = each("", "\u{feff}", "# cell 3\n", "current_pA\n", "#cell\n\ncurrent_pA\n# note\n")
  between = each("\n", "\r\n", "\n# note\n")
  file = top + lines.join(between)

  if lost == currents.size - 1 {
    expect read(file) == currents[..lost]
  } else {
    line_number = top.count("\n") + 1 + lost * between.count("\n")
    expect why_refused(file).starts_with("file: line {line_number} ")
  }
}

type Line = current | comment | blank | error_value | title | junk

// Each current is its own line's number, so the result shows which lines were read.
fn Line.text(self, number: Int) -> Text {
  match self {
    :current => "{number}"
    :comment => "# {number}"
    :blank => " "
    :error_value => "#N/A"
    :title => "current_pA"
    :junk => "{number}?"
  }
}

test "every file of five lines is read in order, or refused at its first bad line" {
  lines = List.filled_by(5, _ => each(Line.all))
  file = List.filled_by(5, at => lines[at].text(at + 1)).join(each("\n", "\r\n"))

  first = lines.find_where(line => line is :current | :junk) else 5
  start = (lines[..first].find_last_where(line => line is :title) else -1) + 1
  end = (lines.find_last_where(line => line is :current | :title | :junk) else -1) + 1
  numbers = List.filled_by(5, at => at + 1)
  bad = numbers.first_where(n => start < n <= end and lines[n - 1] is not :current | :comment)
  if bad is some(number) {
    expect why_refused(file).starts_with("file: line {number} ")
  } else {
    expect read(file) == numbers.filter(number => lines[number - 1] is :current)
  }
}
