// Tables, as a potentiostat or a spreadsheet exports them.
import decimal
import server/scenarios { Reply, anonymous, power_loss, start }
import ../fixtures { in_utf16 }
import ./client { is_refusal_at, is_refusal_of, split_of, upload, with_server }
import ./html { details_on_page }
import ./inputs {
  QuietMs, by_time, export_fields, export_table, export_with, has_export_step, has_usual_step,
  one_step_currents, tabbed_fields, tabbed_table, table_fields, table_of, timed_table, two_steps,
  usual_fields,
}

with scenarios

test "a table is split, and kept as it came with its fields" {
  with_server(() => {
    reply = upload(export_table, export_fields)
    id = reply.text_at("id")
    power_loss()
    start([])
    expect has_export_step(reply) and anonymous().get("/runs/{id}/original").body == export_table

    run = anonymous().get("/api/runs/{id}")
    expect run.json_at("parameters").ends_with(
      `"window_percent":50,"current_column":"Current/A","current_unit":"A","time_column":"Time/s"}`
    )
    expect not run.contains("quiet")
    with_defaults =
      upload(export_table, export_fields, [("heading_lines", "1"), ("quiet_time_s", "0.0")])
    expect with_defaults.text_at("id") == id
  })
}

// The table has femtoamps, written as nanoamps, and the plain file has them rounded by this test.
test "a table gives the steps of a plain file of its rounded currents" (
  drawn: List<i32>,
  quiet: QuietMs,
) {
  femtoamps = drawn.map<Int>(current => current) + List.filled_by(28, at => 250 * at - 3_500)
  plain = femtoamps.map(current => "{current.sign() * ((current.abs() + 500) / 1_000)}\n").join("")
  rows = List.filled_by(femtoamps.size, at => "{5 * at}e-3;x;{decimal.text(femtoamps[at], 6)}\n")
  exported = "Time/s;note;Current/A\n" + rows.join("").replace(".", ",")
  with_server(() => {
    from_table =
      upload(exported, export_fields, [("current_unit", "nA"), ("quiet_time_s", "{quiet}e-3")])
    from_plain = upload(plain, export_fields, [
      ("current_column", ""),
      ("current_unit", ""),
      ("time_column", ""),
      ("quiet_time_s", "{quiet}e-3"),
    ])
    expect split_of(from_table) == split_of(from_plain)
  })
}

const tabbed_split: (List<Text>, Int) = (["-200 105000 -45000 150000"], 0)

test "a table is the same in each encoding, and a plain file is read as it was" {
  with_server(() => {
    for file in [
      concat(["\u{feff}", tabbed_table]),
      tabbed_table.bytes.replace("µ", [0xb5]),
      in_utf16(tabbed_table, is_big_endian: false),
      in_utf16(tabbed_table, is_big_endian: true),
    ] {
      reply = upload(file, tabbed_fields)
      expect split_of(reply) == tabbed_split
      expect anonymous().get("/runs/{reply.text_at("id")}/original").bytes() == file
    }

    expect is_refusal_at(upload(in_utf16(two_steps, is_big_endian: false), usual_fields), "file", 1)
  })
}

test "a table in UTF-16 may have quoted names, decimal commas, times and a quiet time at once" {
  picoamps = [7000, 7000].list() + one_step_currents[..8] + one_step_currents.map(pa => 2 * pa)
  rows = List.filled_by(19, at => {
    "{decimal.text(5 * at, 3)};\"{decimal.text(picoamps[at], 3)}\"\r\n".replace(".", ",")
  })

  file = in_utf16(`"t; s";"I ""raw"""` + "\r\n" + rows.join(""), is_big_endian: true)
  with_server(() => {
    reply = upload(file, table_fields, [
      ("current_column", `I "raw"`),
      ("time_column", "t; s"),
      ("current_unit", "nA"),
      ("quiet_time_s", "0.01"),
      ("start_potential_mv", "2.5"),
      ("step_height_mv", "-5"),
    ])
    expect split_of(reply) == (["2.5 105 -45 150", "-2.5 210 -90 300"], 1)
    expect reply.int_at("sample_count") == 19 and reply.int_at("quiet_samples") == 2
  })
}

test "a heading may take in a line of units, but not a row" {
  with_server(() => {
    reply = upload(tabbed_table, tabbed_fields)
    expect split_of(reply) == tabbed_split
      and split_of(upload(tabbed_table.replace("\t", ";"), tabbed_fields)) == tabbed_split
    expect is_refusal_at(upload(tabbed_table, tabbed_fields, [("heading_lines", "")]), "file", 2)
    with_row = upload(tabbed_table, tabbed_fields, [("heading_lines", "3")])
    expect is_refusal_at(with_row, "heading_lines", 3)

    expect reply.int_at("parameters.heading_lines") == 2
    expect details_on_page(reply.text_at("id")).has("Heading lines: 2")
  })
}

test "a heading may take in a line of units, but not an overloaded first sample" {
  with_server(() => {
    two_lines = [("heading_lines", "2")]
    overloaded = timed_table.replace("0.000,9000", "0.000,OVERLOAD")
    expect is_refusal_at(upload(overloaded, table_fields, two_lines), "heading_lines", 2)
    expect is_refusal_at(upload(overloaded, table_fields, two_lines + by_time), "heading_lines", 2)
    expect has_usual_step(
      upload(timed_table.replace("T,I\n", "T,I\ns,pA\n"), table_fields, two_lines)
    )
  })
}

test "a heading may take in blank and # lines, and needs rows below it" {
  file = timed_table.replace("T,I\n", "T,I\ns,pA\n\n# cell 3\n#N/A\n")
  with_server(() => {
    expect has_usual_step(upload(file, table_fields, by_time + [("heading_lines", "5")]))
    expect is_refusal_at(upload(file, table_fields, by_time + [("heading_lines", "4")]), "file", 5)

    no_rows = upload("T,I\n", table_fields, by_time)
    expect is_refusal_of(no_rows, "file") and not no_rows.text_at("message").contains("line")
  })
}

fn says_what_to_check(reply: Reply, field: Str) -> Bool {
  is_refusal_of(reply, field)
    and [
      "spaces inside the name's quotes",
      "a tab or semicolon elsewhere in the heading",
      "lines that end in CR alone",
      "saving the file as UTF-8",
    ].all(advice => reply.text_at("message").contains(advice))
}

test "the refusal of a column that the chemist can see says what to check" {
  with_server(() => {
    for file in [
      timed_table.replace("T,I", `"T"," I"`),
      table_of("T,I,Range (A; auto)", (time, current) => "{time},{current},1"),
      timed_table.replace("\n", "\r"),
    ] {
      expect says_what_to_check(upload(file, table_fields), "current_column")
    }

    (file, column) = (timed_table.replace("T,I", "T,I – raw"), [("current_column", "I – raw")])
    in_windows_1252 = upload(file.bytes.replace("–", [0x96]), table_fields, column)
    expect says_what_to_check(in_windows_1252, "current_column")
    expect has_usual_step(upload(file, table_fields, column))
  })
}

test "whichever column can't be found, and whatever hides it, the refusal says what to check" {
  with_server(() => {
    for (field, other) in [("current_column", "time_column"), ("time_column", "current_column")] {
      for heading in [`A," – B"`, "A;x,– B", "A\tx,– B", "A,– B\r0,1"] {
        reply = upload("{heading}\n", table_fields, [(field, "– B"), (other, "A")])
        expect says_what_to_check(reply, field)
      }

      in_windows_1252 = concat(["A,", [0x96], " B\n"])
      undecoded = upload(in_windows_1252, table_fields, [(field, "– B"), (other, "A")])
      expect says_what_to_check(undecoded, field)
    }
  })
}

test "a bad row, or a line among the rows that isn't one, is refused by its number" {
  with_server(() => {
    for line in [
      "",
      "Time/s, Potential/V, Current/A",
      "0.005, 5e-10",
      "0.005, -0.175,",
      "0.005, -0.175, 5,0e-10",
      "0.005, -0.175, NaN",
      "0.005, -0.175, 1.1",
      "0.005, -0.175, 1e999999999",
      "soon, -0.175, 5e-10",
      "# 0.005, -0.175, 5e-10",
    ] {
      expect is_refusal_at(upload(export_with(6, [line]), export_fields), "file", 6)
    }

    untimed =
      upload(export_with(6, ["# 0.005, -0.175, 5e-10"]), export_fields, [("time_column", "")])
    expect is_refusal_at(untimed, "file", 6)
    expect has_export_step(upload(export_with(6, ["0.005, overload, 1e-400,"]), export_fields))
    expect has_export_step(upload("{export_table}\n# end\n", export_fields))
  })
}

test "last rows that start with #N/A are refused, and don't shorten the sweep" {
  potentials = List.filled_by<Text>(24, at => if at < 8 { "-200" } else { "#N/A" })
  rows = List.filled_by(24, at => "{potentials[at]},{one_step_currents[at % 8]}\n")
  swapped = List.filled_by(24, at => "{one_step_currents[at % 8]},{potentials[at]}\n")
  with_server(() => {
    expect is_refusal_at(upload("E,I\n" + rows.join(""), table_fields), "file", 10)
    expect upload("I,E\n" + swapped.join(""), table_fields).int_at("step_count") == 3
  })
}

test "a row may start with #N/A only if it's quoted" {
  with_server(() => {
    quoted = table_of("E,I", (_, current) => "\"#N/A\",{current}")
    expect has_usual_step(upload(quoted, table_fields))
    expect is_refusal_at(upload(quoted.replace(`"`, ""), table_fields), "file", 2)
  })
}

// A table with an empty last column, and with this note and current on line 4.
fn with_note(note: Str, current: Str = "110") -> Text {
  table_of("T,Note,E,I,Flag", (time, usual) => "{time},,-200,{usual},")
    .replace(",,-200,110,", ",{note},-200,{current},")
}

test "a note may have a comma or a quote in it" {
  with_server(() => {
    for note in [`"bubble, small"`, `"a ""big"", slow one"`, `5" disk`] {
      expect has_usual_step(upload(with_note(note), table_fields))
      expect has_usual_step(upload(with_note(note), table_fields, by_time))
    }
  })
}

test "a row is refused if a quote doesn't end its cell, or its current has a comma" {
  with_server(() => {
    for file in [with_note(`"bubble, small`), with_note(`"big" bubble`), with_note("", `"1,100"`)] {
      expect is_refusal_at(upload(file, table_fields), "file", 4)
    }

    in_time = upload(timed_table.replace("0.010", `"0,010"`), table_fields, by_time)
    expect is_refusal_at(in_time, "file", 4)
  })
}

test "a heading's names may have commas in them" {
  with_server(() => {
    file = table_of(`"E, V",I,T`, (_, current) => "-0.2,{current},25,")
    for variant in [file, file.replace(",\n", "\n"), "\"Notes, unfinished\n{file}"] {
      expect has_usual_step(upload(variant, table_fields))
    }

    names = [("current_column", "I, pA"), ("time_column", "t, s")]
    expect has_usual_step(upload(timed_table.replace("T,I", `"t, s","I, pA"`), table_fields, names))
  })
}
