// Reads a run of scans from standard input, and prints it with the standard spacing.
import io
import ./scans { Peak }

fn main() {
  var peaks = List<Peak>(), text = List<u8>()
  io.each_stdin_line(line => {
    scans.parse(line, edit peaks)
    text.clear()
    scans.write(peaks, edit text)
    io.write_stdout(text)
  })
}
