// What the JSON and the pages only show if it isn't at its default. Each is none if it's left out.
import ./layout { HeadingLines }
import ./sweep { QuietTime, Sweep }
import ./timing

pub fn heading_lines(sweep: Sweep) -> HeadingLines? {
  lines = try sweep.layout?.heading_lines
  if lines > 1 { lines } else { none }
}

pub fn quiet_time(sweep: Sweep) -> QuietTime? {
  if sweep.quiet_time_s > 0 { sweep.quiet_time_s } else { none }
}

pub fn quiet_samples(sweep: Sweep) -> Int? {
  quiet_time(sweep).map(_ => timing.quiet_samples(sweep))
}
