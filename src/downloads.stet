// A run's results as a spreadsheet, and its original file.
import csv
import server/attachments
import server/http { Anyone, Request, Response }
import server/sheets
import server/verbs { Verbs }
import ./split { Step }
import ./state { database }

pub fn add_routes(edit router: http.Router<()>) {
  router.read("GET /runs/:id/currents.csv", currents)
  router.stream("GET /runs/:id/original", original)
}

fn currents(_: Anyone, request: Request, id: Str) -> Response {
  database.read(request, state => {
    sheets.download(sheet_name(state.run(id).file_name), sheet_of(state.steps(id)))
  })
}

fn sheet_name(file_name: Str) -> Text { "{file_name.cut_last('.').0}-currents.csv" }

expect sheet_name("cell 3.v2.txt") == "cell 3.v2-currents.csv"
  and sheet_name("run") == "run-currents.csv"

fn sheet_of(steps: [Step]) -> csv.Writer {
  var sheet = csv.Writer.for_people(',')
  sheet.write_row(["potential_mV", "forward_pA", "reverse_pA", "difference_pA"])
  for step in steps {
    sheet.write_row([
      step.potential_mv.text().without_trailing_zeros(),
      "{step.forward_pa}",
      "{step.reverse_pa}",
      "{step.difference_pa}",
    ])
  }

  sheet
}

fn original(_: Anyone, edit out: http.Stream, request: Request, id: Str) {
  run = database.read(request, state => state.run(id))
  folder = database.upload_folder()
  attachments.send(
    request,
    folder,
    run.original,
    "application/octet-stream",
    run.file_name,
    edit out,
  )
}
