// The routes for programs, which answer in JSON.
import json { Json }
import multipart
import server/http { Anyone, Created, NoLimit }
import server/verbs { Verbs }
import ./state { Run }
import ./sweep { Sweep }
import ./uploads

pub fn add_routes(edit router: http.Router<()>) {
  router.with(uploads.limits, group => group.write("POST /api/runs", upload))
}

data RunSummary is Json {
  id: Text,
  file_name: Text,
  file_sha256: Text,
  uploaded_at: Moment,
  parameters: Sweep,
}

fn summary(id: Str, run: Run) -> RunSummary {
  RunSummary {
    id,
    file_name: run.file_name,
    file_sha256: run.original.sha256,
    uploaded_at: run.uploaded_at,
    parameters: run.sweep,
  }
}

fn upload(_: Anyone<NoLimit>, form: multipart.Form) -> Created<RunSummary> {
  saved = uploads.save(form)
  Created(summary(saved.id, saved.run))
}
