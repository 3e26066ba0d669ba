// What's read from a file. src/plain_file.stet reads a plain one, and src/rows.stet reads a table.

const one_amp = 1_000_000_000_000

pub type Picoamps = Int where -one_amp <= it <= one_amp

// Only a table with a time column can have a `first_crossing`.
pub data Reading { currents: List<Picoamps>, first_crossing: Crossing? = none }

// A row that a window has, though its own time is across an edge of that window's half-period. Only
// the split can say whether it's averaged, since its period may not be whole.
pub data Crossing { sample: Int, line_number: Int }
