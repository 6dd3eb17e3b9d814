// Cuts a text into the batches of lines that `pack`'s workers take.
part of main

// A batch has to be worth moving each stage's state to another core for.
const text_per_batch = 256 * 1024
const max_lines_per_batch = 64

type LineSource { lines: LineReader, has_ended: Bool = false }

data Lines { lines: List<List<u8>>, lines_before: Int, sequel: Sequel }

// Returns none once the last batch has been taken. It never holds a line back to wait for another.
fn LineSource.next(edit self) -> Lines? {
  if @has_ended { return none }
  var batch = Lines { lines: [], lines_before: @lines.count, sequel: :more }, size = 0
  while size < text_per_batch and batch.lines.size < max_lines_per_batch {
    if size > 0 and not @lines.is_ready() { break }
    found = @lines.next() catch error {
      batch.sequel = :unreadable(error)
      break
    }

    line = found else {
      batch.sequel = :end
      break
    }

    size += line.size + 1
    batch.lines.push(line)
  }

  @has_ended = batch.sequel is not :more
  batch
}
