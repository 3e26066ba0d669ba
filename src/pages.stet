// The routes for a chemist's browser.
import error
import multipart
import server/http { Anyone, NoLimit, Request, Response }
import server/page
import server/verbs { Verbs }
import ./plot { Current, Curve, max_curves }
import ./state { database }
import ./uploads
import ./views

pub fn add_routes(edit router: http.Router<()>) {
  router.read("GET /", list)
  router.read("GET /overlay", overlay)
  router.read("GET /upload", (_: Anyone) => page.html(200, views.blank_upload_form()))
  router.with(uploads.limits, group => group.write("POST /upload", upload))
  router.read("GET /runs/:id", show)
}

pub fn error_page(failure: error.Error) -> Response {
  page.html(failure.status, views.problem(failure.public_message()))
}

// `run` has the ids that are ticked, and `from` is the list's cursor.
data Choice is http.Query { run: List<Text> = [], current: Current = :difference, from: Text = "" }

fn Choice.ids(self) -> List<Text> { Set.of(@run).keys() }

// Runs that were ticked on another page come first, so that runs of any age can be overlaid.
fn list(_: Anyone, request: Request, choice: Choice) -> Response {
  database.read(request, state => {
    found = state.newest_runs(choice.from)
    elsewhere = choice.ids().filter(id => not found.items.any(item => item.0 == id))
    runs = elsewhere.map(id => (id, state.run(id))) + found.items
    page.html(200, views.run_list(runs, choice.ids(), choice.current, found.next))
  })
}

fn overlay(_: Anyone, request: Request, choice: Choice) -> Response {
  ids = choice.ids()
  error.check(1 <= ids.size <= max_curves, "Tick from 1 to {max_curves} runs to overlay.")
  database.read(request, state => {
    curves = ids.map(id => Curve(views.run_label(state.run(id)), state.steps(id), choice.current))
    page.html(200, views.overlay(ids, choice.current, curves))
  })
}

fn upload(_: Anyone<NoLimit>, request: Request, body: http.Body) -> Response {
  saved = uploads.save(request, body.bytes) catch failure {
    if failure.status != 400 { fail failure }

    // If the form can't be read, there's nothing to fill back in.
    typed = multipart.read_with_files(request.header("content-type"), body.bytes) catch _ {
      fail failure
    }

    return page.html(400, views.refused_upload_form(failure.public_message(), typed.fields))
  }

  http.redirect("/runs/{saved.id}")
}

fn show(_: Anyone, request: Request, id: Str) -> Response {
  database.read(
    request,
    state => page.html(200, views.run_page(id, state.run(id), state.steps(id))),
  )
}
