import decimal
import error
import ./fixtures { in_utf16, sweep_at }
import ./heading { what_to_check }
import ./layout { Unit }

const in_picoamps = Layout { current_column: "I", current_unit: :picoamps }

const timed = Layout { ..in_picoamps, time_column: "t" }
const one_hertz = Rate(1, 1)

fn currents(file: [u8], layout: Layout = in_picoamps, rate: Rate = one_hertz) -> List<Picoamps> {
  read(file, layout, Sweep { ..sweep_at(1, 1), sample_rate_hz: rate }).currents
}

fn why_refused(file: [u8], layout: Layout = in_picoamps, rate: Rate = one_hertz) -> Text {
  _ = currents(file, layout, rate) catch e { return e.public_message() }
  "it was accepted"
}

test "the heading is the first line with the column's name, and anything may be above it" {
  expect currents("I = 5\ni,II\n\n7,7\n# note\nI,E;x\nE,I\n0,1\r\n0,2") == [1, 2]
  expect currents("# E, I\n0,1\n") == [1] and currents("I\n1\n") == [1]
}

test "the separator is a tab, or else a semicolon, or else a comma" {
  expect currents("a;b,c\tI\n1;2,3\t4\n") == [4] and currents("a,b;I\n1,2;3\n") == [3]
  expect why_refused("E;I\n0,1\n").starts_with("file: line 2 ")
}

test "spaces and then one pair of quotes are dropped from around a cell" {
  expect currents(` "E" , "I" ` + "\n" + `x,  "1" , ""`) == [1]
  for cell in [`""1""`, `" 1"`, `"1`, `"`] {
    expect why_refused("I\n{cell}\n").starts_with("file: line 2 ")
  }
}

test "only a quote at the start of a cell holds it together, and only there is a pair one quote" {
  expect currents(`a"b,c",I` + "\n" + `5" disk,6",1`) == [1]
  expect currents(`"a""b",a""b` + "\n1,2", Layout { ..in_picoamps, current_column: `a"b` }) == [1]
  expect currents(`"a""b",a""b` + "\n1,2", Layout { ..in_picoamps, current_column: `a""b` }) == [2]
  expect currents("E;I\n" + `"a;I;b" ;"2,5"`) == [3]
}

test "a line with a broken quote is a bad row, and never part of the heading" {
  broken = each(`"a`, `"`, `"a""`, `"a" b`, ` "a" "b"`, `""a`, `"a,"b"`)
  expect currents("I,{broken}\nE,I\n0,1") == [1]
  for heading_lines in [1, 2] {
    expect why_refused("I,E\nx,{broken}\n1,0", Layout { ..in_picoamps, heading_lines })
      == "file: line 2 has a cell that starts with a quote, but doesn't end at its closing one"
  }

  expect why_refused("I,E\n1,{broken}").starts_with("file: line 2 ")
  expect currents("I,E\n1,0\n# end,{broken}") == [1]
}

test "a current is converted from its unit, and then rounded" {
  in_each_unit = Unit.all.map(current_unit => {
    currents("I\n0.0012345678905\n", Layout { ..in_picoamps, current_unit })[0]
  })

  expect in_each_unit == [1_234_567_891, 1_234_568, 1_235, 1, 0]
}

test "the rounded current has to be within 1 A" {
  in_amps = Layout { ..in_picoamps, current_unit: :amps }
  expect currents("I\n1.0000000000004\n-1\n", in_amps) == [1_000_000_000_000, -1_000_000_000_000]
  current = each("1.0000000000005", "-1.000000000001", "1e20", "1e999999999")
  expect why_refused("I\n{current}\n", in_amps)
    == "file: line 2 must have a number within ±1 A in the current's column"
}

test "a comma is a decimal point, unless commas separate the cells" {
  separator = each("\t", ";")
  expect currents("E{separator}I\n0{separator}2,5\n0{separator}2.4\n") == [3, 2]
  expect why_refused("E{separator}I\n0{separator}1.000,5\n").starts_with("file: line 2 ")
  expect why_refused("I\n" + each("2,5", `"2,5"`)).starts_with("file: line 2 ")
}

test "a row reaches the heading's last name, and has only empty cells beyond" {
  expect currents("I,,x,,\n1,,\n2,a,b\n3,a,b,, ,\n") == [1, 2, 3]
  expect why_refused("I,,x,,\n" + each("1", "1,a", "1,a,b,c", "1,,,,,c"))
    == "file: line 2 must have as many cells as the heading, which has 3"
}

test "the current's column has to be there, and only once" {
  expect why_refused(each("", "E,i\n0,1\n"))
    == "current_column: isn't a cell of any line in the file. {what_to_check()}"
  expect why_refused("note\nI,\"I\"\n0,1\nE,I\n")
    == "current_column: is in the heading on line 2 twice"
}

test "a second heading is refused, even if it's all numbers" {
  numbered = Layout { ..in_picoamps, current_column: "1" }
  expect why_refused("0,1\n5,6\n0,1\n7,8\n", numbered) == "file: line 3 is a second heading"
}

test "a row isn't a # line for a # in a later cell, or blank for being empty cells" {
  expect currents("a\tb\tI\n\t#1\t5\n\t\t\n # end\n") == [5]
  expect why_refused("E,I\n0,1\n,\n").starts_with("file: line 3 ")
}

test "below the last row, a # line isn't a comment if it or its first cell is one word" {
  separator = each(",", ";", "\t")
  top = "E{separator}I\n0{separator}1\n\n"
  for line in ["#", "# Mean|151", "#Mean of 8|151", "#| note"] {
    expect currents(top + line.replace("|", separator)) == [1]
  }

  for line in ["#end", "#N/A|2", " #DIV/0! | 2", "#N/A|", "#Н/Д|a note", "# note\r0|2"] {
    expect why_refused(top + line.replace("|", separator) + "\n# end")
      == "file: line 4 starts with # but isn't a comment, so a sample may be missing"
  }

  expect why_refused("E,I\n0,1\n#,2").starts_with("file: line 3 ")
}

test "the heading may take in any lines that have no number" {
  three = Layout { ..in_picoamps, heading_lines: 3 }
  expect currents("E;I\n" + each("V;pA\n\n", "x\n# note\n", "x;;x\nV;I\n") + "0;1\n", three) == [1]
  expect currents("E;I\nV;pA", three).is_empty()
  expect why_refused("E;I\nV;pA\n\n\n0;1\n", three).starts_with("file: line 4 ")

  line = each("0;1", "# 0;1", `x; "2,5" ;x`, "0;1e20", "0;1e999999999", "5", "5;;5")
  expect why_refused("E;I\nV;pA\n{line}\n0;1\n", three)
    == "heading_lines: line 3 has a number, so it isn't part of the heading"
}

test "a line of UTF-16 ends at a line feed, and not at a byte that looks like one" {
  file = in_utf16("\u{10a}\u{a01} 🧪\nE,I\n\u{a2c},1\nx\n", each(false, true))
  expect why_refused(file).starts_with("file: line 4 ")
}

test "UTF-16 that's cut off inside a character of a current is refused" {
  file = in_utf16("I\n1\n23", each(false, true))
  expect currents(file) == [1, 23]
  expect why_refused(file[..file.size - 1]).starts_with("file: line 3 ")
}

test "one byte that isn't UTF-8 makes the whole file Latin-1" {
  file = concat(["µ\n1\n# ", [0xb5]])
  expect currents(file, Layout { ..in_picoamps, current_column: "Âµ" }) == [1]
}

test "the time's column has to be in the heading, and only once" {
  expect why_refused("t\nE,I\n", timed)
    == "time_column: isn't in the heading on line 2. {what_to_check()}"
  expect why_refused("t,I,t\n", timed) == "time_column: is in the heading on line 1 twice"
}

test "a time is rounded to the nanosecond before it's compared" {
  expect currents("t;I\n0;1\n1,4999999994;2\n1,5000000005;3\n", timed) == [1, 2, 3]
  expect why_refused("t;I\n" + each("0;1\n1,4999999995;2", "-5e-10;1\n1.499999999;2"), timed)
    == "time_column: line 3 is half a sample interval or more from where sample_rate_hz puts it"
}

test "times are counted from the first row's, so small errors can't add up" {
  expect why_refused("t,I\n0,1\n1.2,1\n2.4,1\n3.6,1\n", timed).starts_with("time_column: line 5 ")
  expect currents("t,I\n-1,1\n0,2\n", timed) == [1, 2]
  expect currents("t,I\n1e20,1\n100000000000000000001,2\n", timed) == [1, 2]
}

test "a time that's far away is out of place, and not a bad row" {
  far = each("1e12", "1e27", "-1e27", "1e999999999")
  rate = each(one_hertz, Rate(99_999_999_999, 1_000))
  file = "t,I\n" + each("0,1\n{far},1", "{far},1\n1,1", "{far},1\n{far},1")
  expect why_refused(file, timed, rate).starts_with("time_column: line 3 ")
}

test "the first bad line is reported, whether it's a bad row or out of place" {
  expect why_refused("t,I\n0,1\n5,1\n2,x\n", timed).starts_with("time_column: line 3 ")
  expect why_refused("t,I\n0,1\n" + each("1,x", "5,x", "x,1", ",1", "") + "\n5,1\n", timed)
    .starts_with("file: line 3 ")
}

type Microseconds = Int where 1 <= it <= 40
type Jitter = Int where -21_000 <= it <= 21_000

// This instrument is set in microseconds, and stamps each row a few nanoseconds early or late.
test "a table is read just if no row is half an interval out" (
  start: i32,
  interval: Microseconds,
  jitters: List<Jitter>,
) {
  errors = [0] + jitters.map<Int>(jitter => jitter / 500 * 500 + jitter % 2)
  lines = List.filled_by(errors.size, at => {
    "{decimal.text(start + at * 1_000 * interval + errors[at], 9)},{at}\n"
  })

  (file, rate) = ("t,I\n" + lines.join(""), Rate(1_000_000, interval))
  if errors.find_where(ns => ns.abs() >= 500 * interval) is some(at) {
    expect why_refused(file, timed, rate).starts_with("time_column: line {at + 2} ")
  } else {
    expect currents(file, timed, rate) == List.filled_by(errors.size, at => at)
  }
}

type Line = row | comment | blank | error_value | title | junk

// Each current is its own line's number, so the result shows which lines were read.
fn Line.text(self, number: Int) -> Text {
  match self {
    :row => "x,{number}"
    :comment => "# x,{number}"
    :blank => " "
    :error_value => "#N/A, {number}"
    :title => "E,I"
    :junk => "{number}"
  }
}

test "every table of five lines is read in order, or refused at its first bad line" {
  lines = List.filled_by(5, _ => each(Line.all))
  file = List.filled_by(5, at => lines[at].text(at + 1)).join(each("\n", "\r\n"))

  numbers = List.filled_by(5, at => at + 1)
  start = numbers.first_where(n => lines[n - 1] is :title) else {
    expect why_refused(file).starts_with("current_column: ")
    return
  }

  end = numbers.last_where(n => lines[n - 1] is :row | :title | :junk) else 0
  bad = numbers.first_where(n => start < n <= end and lines[n - 1] is not :row)
    else numbers.first_where(n => n > end and lines[n - 1] is :error_value)
  if bad is some(number) {
    expect why_refused(file).starts_with("file: line {number} ")
  } else {
    expect currents(file) == numbers[start..end]
  }
}

test "any bytes are read or refused" (above: List<u8>, below: List<u8>) {
  _ = currents(concat([
    each<List<u8>>([], [0xff, 0xfe]),
    above,
    each("", "\nI\n", "\nE\tI\n"),
    below,
  ])) catch e {
    expect e.status == 400 and error.field_of(e) is "file" | "current_column"
    return
  }
}

type Piece = comma | semicolon | tab | quote | space | digit | letter

fn Piece.text(self) -> Str {
  match self {
    :comma => ","
    :semicolon => ";"
    :tab => "\t"
    :quote => "\""
    :space => " "
    :digit => "7"
    :letter => "x"
  }
}

fn spelled(pieces: [Piece]) -> Text { pieces.map<Text>(piece => piece.text()).join("") }

// This is how a spreadsheet saves a cell.
fn in_quotes(text: Str) -> Text { `"` + text.replace(`"`, `""`) + `"` }

// The other columns' cells come from `notes`, and the last column is empty, so a row that's read
// with a cell too many still fits.
test "the currents are the numbers in the named column, whatever is quoted in the other cells" (
  name: List<Piece>,
  notes: List<List<Piece>>,
  before: Size,
) {
  separator = each(",", ";", "\t")
  (space, columns) = (each("", "  "), before % 3)

  // A tab or a semicolon anywhere in the heading makes that the separator.
  named = spelled(name.filter(piece => piece is not :tab | :semicolon or piece.text() == separator))
  titles = List.filled(columns, in_quotes("E{named}")) + [in_quotes("I{named}"), "T", "Flag"]
  rows = List.filled_by(notes.size, at => {
    note = space + in_quotes(spelled(notes[at])) + space
    List.filled(columns, note) + ["{at}", note, ""]
  })

  file = ([titles] + rows).map(row => row.join(separator)).join("\n")
  expect currents(file, Layout { ..in_picoamps, current_column: "I{named}" })
    == List.filled_by(notes.size, at => at)
}

// A row that the heading took in would be a lost sample, and any number in it may be all that
// shows it to be a row.
test "a line is taken into the heading just if none of its cells is a number" {
  (words, numbers) = (["", "pA", `"V, 2"`, "#N/A"].list(), ["0", ` "-2,5" `, "1e999999999"].list())
  cells = List.filled_by(each(1..=3), _ => each(words + numbers))
  (separator, above) = (each(",", ";", "\t"), each(0, 3))
  lines =
    ["E{separator}I"] + List.filled<Text>(above, "") + [cells.join(separator), "0{separator}1"]
  (file, layout) = (lines.join("\n"), Layout { ..in_picoamps, heading_lines: above + 2 })
  if cells.any(cell => numbers.has(cell)) {
    expect why_refused(file, layout).starts_with("heading_lines: line {above + 2} ")
  } else {
    expect currents(file, layout) == [1]
  }
}
