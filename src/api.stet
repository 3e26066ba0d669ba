// The routes for programs, which answer in JSON.
import format
import json { Json }
import server/http { Anyone, Created, NoLimit, Request }
import server/verbs { Verbs }
import ./rate { Spelling }
import ./shown
import ./split { Step }
import ./state { Run, database }
import ./sweep { Millivolts, Seconds, Sweep }
import ./uploads

pub fn add_routes(edit router: http.Router<()>) {
  router.with(uploads.limits, group => group.write("POST /api/runs", upload))
  router.read("GET /api/runs", list)
  router.read("GET /api/runs/:id", show)
}

// A run has just one of the two windows. Any other parameter that may be none is left out of the
// JSON when it has its default.
data Parameters is Json {
  start_potential_mv: Millivolts,
  step_height_mv: Millivolts,
  pulse_amplitude_mv: Millivolts,
  frequency_hz: Spelling,
  sample_rate_hz: Spelling,
  window_percent: Int?,
  window_samples: Int?,
  current_column: Text?,
  current_unit: Text?,
  heading_lines: Int?,
  time_column: Text?,
  quiet_time_s: Seconds?,
}

fn parameters(sweep: Sweep) -> Parameters {
  Parameters {
    start_potential_mv: sweep.start_potential_mv,
    step_height_mv: sweep.step_height_mv,
    pulse_amplitude_mv: sweep.pulse_amplitude_mv,
    frequency_hz: sweep.frequency_hz.spelling(),
    sample_rate_hz: sweep.sample_rate_hz.spelling(),
    window_percent: if sweep.window_size is :percent(percent) { percent } else { none },
    window_samples: if sweep.window_size is :samples(count) { count } else { none },
    current_column: sweep.layout?.current_column,
    current_unit: sweep.layout?.current_unit.symbol,
    heading_lines: shown.heading_lines(sweep),
    time_column: sweep.layout?.time_column,
    quiet_time_s: shown.quiet_time(sweep),
  }
}

data RunSummary is Json {
  id: Text,
  file_name: Text,
  file_sha256: Text,
  uploaded_at: Moment,
  parameters: Parameters,
  step_count: Int,
  sample_count: Int,
  quiet_samples: Int?,
  unused_samples: Int,
}

fn summary(id: Str, run: Run) -> RunSummary {
  RunSummary {
    id,
    file_name: run.file_name,
    file_sha256: run.original.sha256,
    uploaded_at: run.uploaded_at,
    parameters: parameters(run.sweep),
    step_count: run.step_count,
    sample_count: run.sample_count,
    quiet_samples: shown.quiet_samples(run.sweep),
    unused_samples: run.unused_samples,
  }
}

fn upload(_: Anyone<NoLimit>, request: Request, body: http.Body) -> Created<RunSummary> {
  saved = uploads.save(request, body.bytes)
  Created(summary(saved.id, saved.run))
}

data Paging is http.Query { from: Text = "" }

data Runs { runs: List<RunSummary>, next: Text? }
Runs is Json { writes_null = true }

fn list(_: Anyone, request: Request, paging: Paging) -> Runs {
  found = database.read(request, state => state.newest_runs(paging.from))
  Runs { runs: found.items.map(((id, run)) => summary(id, run)), next: found.next }
}

data RunWithSteps is Json { run: format.Flat<RunSummary>, steps: List<Step> }

fn show(_: Anyone, request: Request, id: Str) -> RunWithSteps {
  database.read(request, state => {
    RunWithSteps { run: format.Flat(summary(id, state.run(id))), steps: state.steps(id) }
  })
}
