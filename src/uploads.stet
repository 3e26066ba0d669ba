// Turns an uploaded form into a stored run.
import error
import multipart
import streams
import server/attachments
import server/http
import server/rules
import ./state { FileName, Run, database }
import ./sweep { Sweep }

// The size of a whole form, nearly all of which is its file.
const max_form_bytes = 64 << 20

// The limits for a route that takes an upload.
pub const limits = http.Options { max_body: max_form_bytes, memory: 512 << 20 }

const file_owner = "lab"

pub data Saved { id: Text, run: Run }

pub fn save(form: multipart.Form) -> Saved {
  sweep = Sweep.read(form.fields)
  file = error.check_field("file", form.file("file"), "is needed")
  file_name = error.check_field(
    "file",
    FileName.of(file.header.client_file_name),
    "must have a name of at most 1,000 bytes",
  )

  var at: Size = 0
  attachments.create(
    rules.no_caller(),
    file_owner,
    database.upload_folder(),
    max_form_bytes,
    () => streams.next_from(file.content, edit at),
    database,
    (state, tx, original) => {
      id = tx.new_id()
      run = Run { file_name, uploaded_at: tx.now, original, sweep }
      state.runs.insert(id, run)
      Saved { id, run }
    },
  )
}
