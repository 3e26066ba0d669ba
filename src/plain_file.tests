fn why_refused(file: [u8]) -> Text {
  _ = read(file) catch e { return e.public_message() }
  "it was accepted"
}

test "currents are read in order, however a whole number is spelled" {
  expect read("12\n-7\n+3\n0\n1.5e3\n40.000\n-1000000000000")
    == [12, -7, 3, 0, 1500, 40, -1_000_000_000_000]
}

test "a byte-order mark, comments, the heading, spaces and CR LF are allowed" {
  expect read("\u{feff}# cell 3\r\n\r\nCurrent_pA\r\n 1\t\r\n2\r\n# marker\r\n\r\n\r\n") == [1, 2]
}

test "a comment needs no space after its #, and above the heading it may be one word" {
  expect read("#\n#Date: 2027-01-07\n#Rate\t400\n#cell on\n1\n2\n#the end\n") == [1, 2]
  expect read("#####\n#rate=400\n\ncurrent_pA\n1\n") == [1]
}

test "below the last sample, one word isn't a comment" {
  expect why_refused("1\n\n# note\n#end\n#N/A\n")
    == "file: line 4 has no current and isn't a comment, so a sample may be missing"
}

test "a comment needn't be UTF-8" { expect read(concat(["# 5 ", [0xb5], "M\n7\n"])) == [7] }

test "a line that isn't one whole current is refused by its number" {
  line = each("1.5", "1.2e-9", "0.1,5", "1 2", "NaN", "1000000000001", "1e999", "current_pA", "-")
  expect why_refused("# note\n1\n{line}\n2\n")
    == "file: line 3 must be one current in whole picoamps, within ±1 A"
}

test "a heading in another unit is refused" {
  expect why_refused("current_nA\n1\n").starts_with("file: line 1 ")
}

test "a blank line between samples is refused" {
  expect why_refused("1\n\n\n2\n")
    == "file: line 2 has no current and isn't a comment, so a sample may be missing"
}

test "a comment is refused if there's a sample below it, and the heading or a sample above" {
  expect why_refused(each("1", "current_pA") + "\n# marker\n#\n\n2\n")
    == "file: line 2 is a comment among the samples, so a sample may be missing"

  // This one is below the last sample, so it isn't what's wrong.
  expect why_refused("1\n# end\noops\n").starts_with("file: line 3 must be one current")
}

test "a second heading doesn't excuse the lines above it" {
  expect why_refused("current_pA\n# 9000\ncurrent_pA\n500\n").starts_with("file: line 2 ")
  expect why_refused("current_pA\ncurrent_pA\n500\n").starts_with("file: line 2 ")
}

test "any currents are read back" (currents: List<Picoamps>) {
  expect read(currents.map(current => "{current}\n").join("")) == currents
}

test "any bytes are read or refused" (file: List<u8>) {
  _ = read(file) catch e {
    expect e.status == 400 and error.field_of(e) == "file"
    return
  }
}

// Whatever is around it, a sample that's lost mustn't move the others. It may only cut a run short
// if its line is blank or a comment.
test "no sample moves or vanishes when one is lost" (
  first: Picoamps,
  rest: List<Picoamps>,
  pick: Size,
) {
  currents = [first] + rest
  lost = pick % currents.size
  var lines = currents.map(current => "{current}")
  gaps: List<Text> = [
    "",
    " \t",
    "#N/A",
    "#DIV/0!",
    "#Н/Д",
    "####",
    "#{lines[lost]}",
    "# note\r{lines[lost]}",
  ]
  comments: List<Text> = ["#", "# {lines[lost]}", "#{lines[lost]} is a spike"]
  lines[lost] = each(gaps + comments)
  top = each("", "\u{feff}", "# cell 3\n", "current_pA\n", "#cell\n\n# note\ncurrent_pA\n")
  file = top + lines.join(each("\n", "\r\n"))

  if lost == currents.size - 1 and (lines[lost].is_blank() or comments.has(lines[lost])) {
    expect read(file) == currents[..lost]
  } else if lost == 0 and comments.has(lines[0]) and not top.contains("current_pA") {
    expect read(file) == rest  // Nothing can tell this from a comment at the top of a file.
  } else {
    expect why_refused(file).starts_with("file: line {top.count("\n") + 1 + lost} ")
  }
}

type Line = current | comment | blank | error_value | title | junk

// Each current is its own line's number, so the result shows which lines were read.
fn Line.text(self, number: Int) -> Text {
  match self {
    :current => "{number}"
    :comment => "# {number}"
    :blank => " "
    :error_value => "#N/A"
    :title => "current_pA"
    :junk => "{number}?"
  }
}

test "every file of five lines is read in order, or refused at its first bad line" {
  lines = List.filled_by(5, _ => each(Line.all))
  file = List.filled_by(5, at => lines[at].text(at + 1)).join(each("\n", "\r\n"))

  numbers = List.filled_by(5, at => at + 1)
  written = numbers.filter(n => lines[n - 1] is :current | :title | :junk)
  first = written.first() else 6
  start = if lines.get(first - 1) is some(:title) { first } else { 0 }
  end = written.last() else 0
  bad = numbers.first_where(
    n => start < n <= end and match lines[n - 1] {
      :current => false
      :comment => n > first and lines[n..].has(:current)
      else => true
    }
  ) else numbers.first_where(n => n > end and lines[n - 1] is :error_value)

  if bad is some(number) {
    expect why_refused(file).starts_with("file: line {number} ")
  } else {
    expect read(file) == numbers.filter(number => lines[number - 1] is :current)
  }
}
