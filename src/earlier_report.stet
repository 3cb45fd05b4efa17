// Tells an earlier report, which --out may replace, from any other file.
import io
import ./job { Job }
import ./layout { Layout, Problem, first_rows }
import ./report { is_summary }
import ./source { Source }

// A report can be gigabytes long, so only its end is read. No summary is as long as this.
const tail_size = 256

// Tests that `path` names nothing, an empty file or an earlier report. It doesn't read a pipe or a
// device, which a save never replaces.
pub fn may_replace(path: Path, job: Job) -> Bool {
  stat = io.stat(path) else return true
  if stat.kind is not (:file | :folder) { return true }

  file = io.open(path)
  size = file.size()
  if size == 0 { return true }

  count = min(size, tail_size)
  tail = file.read_exact(size - count, count) else fail file.error(:changed)
  last_line = tail.utf8_lossy().lines().last() else return false

  // Forms end with a summary too, if a report has been added to them.
  is_summary(last_line) and not starts_as_forms(Source.file(take file, size), job)
}

// Tests that the source starts as the forms of any round do, with a column for each question.
fn starts_as_forms(source: Source, job: Job) -> Bool {
  _ = Layout.new(first_rows(source), job.questions, job.checker.packed.groups) catch Problem(_) {
    return false
  }

  true
}
