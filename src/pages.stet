// The routes for a chemist's browser.
import error
import multipart
import server/http { Anyone, NoLimit, Request, Response }
import server/page
import server/verbs { Verbs }
import ./state { database }
import ./uploads
import ./views

pub fn add_routes(edit router: http.Router<()>) {
  router.read("GET /", list)
  router.read("GET /upload", (_: Anyone) => page.html(200, views.blank_upload_form()))
  router.with(uploads.limits, group => group.write("POST /upload", upload))
  router.read("GET /runs/:id", show)
}

pub fn error_page(failure: error.Error) -> Response {
  page.html(failure.status, views.problem(failure.public_message()))
}

data Paging is http.Query { from: Text = "" }

fn list(_: Anyone, request: Request, paging: Paging) -> Response {
  database.read(request, state => page.html(200, views.run_list(state.newest_runs(paging.from))))
}

fn upload(_: Anyone<NoLimit>, request: Request, form: multipart.Form) -> Response {
  saved = uploads.save(request, form) catch failure {
    if failure.status != 400 { fail failure }
    return page.html(400, views.refused_upload_form(failure.public_message(), form.fields))
  }

  http.redirect("/runs/{saved.id}")
}

fn show(_: Anyone, request: Request, id: Str) -> Response {
  database.read(
    request,
    state => page.html(200, views.run_page(id, state.run(id), state.steps(id))),
  )
}
