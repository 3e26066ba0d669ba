// Files with one current on each line.
import server/scenarios
import ./client { is_refusal_at, is_refusal_of, run_count, split_of, upload, with_server }
import ./inputs {
  count_fields, has_usual_step, one_step, percent_fields, table_fields, timed_table, two_steps,
  usual_fields,
}

with scenarios

test "a file that's empty, short or unreadable is refused" {
  with_server(() => {
    for file in ["", "1\n2\n", "{two_steps}oops\n"] {
      expect is_refusal_of(upload(file, usual_fields), "file")
    }
  })
}

test "a file that has lost a sample is refused, and not split a sample early" {
  with_server(() => {
    for (file, line) in [
      (two_steps.replace("\n150\n", "\n#N/A\n"), 6),
      ("current_pA\n\n" + two_steps.trim_prefix("9000\n"), 2),
      ("# cell 3\r" + two_steps, 1),  // Only LF ends a line, so the comment runs over a sample.
    ] {
      expect is_refusal_at(upload(file, usual_fields), "file", line)
    }
  })
}

test "a sample that's commented out is refused by its line" {
  with_server(() => {
    for file in [
      one_step.replace("\n500\n", "\n# 500\n"),
      one_step.replace("\n500\n", "\n#\n"),
      "current_pA\n# 9000\n{one_step}",
    ] {
      expect is_refusal_at(upload(file, percent_fields), "file", 2)
    }

    expect run_count() == 0
  })
}

test "comments may come above and below the samples" {
  with_server(() => {
    for file in ["# cell 3\ncurrent_pA\n{one_step}# end of run\n", "# cell 3\n{one_step}"] {
      expect split_of(upload(file, percent_fields)) == (["-200 105 -45 150"], 1)
    }
  })
}

test "comments and blank lines may end a file, but #N/A may not" {
  with_server(() => {
    expect has_usual_step(upload("{one_step}#\n\n# end\n", count_fields))
    expect has_usual_step(upload("{timed_table}# Mean,151\n", table_fields))
    expect is_refusal_at(upload("{one_step}#N/A\n", count_fields), "file", 10)
  })
}
