// Packs a run in format 1 or 2, for the tests, since the command no longer writes those.
import /src/archive { Format, Framer }
import /src/codec as format2
import /src/format1/codec as format1
import /src/scans { Peak }
import /src/series { unnamed }
import /src/settings { Settings }

pub fn pack(format: Format, run: [List<Peak>], settings: Settings) -> List<u8> {
  require not format.has_labels

  var output = List<u8>(), first = format1.Codec(settings), second = format2.ScanWriter(settings)
  var framer = Framer.start(format, settings, edit output)
  for scan in run {
    // Sorting changes nothing, but shows the prover that the scan is in order.
    peaks = scan.sorted_by(peak => peak.mass)
    body = if format.has_old_codec { first.encode(peaks) } else { second.encode(unnamed, peaks) }
    framer.add(body, peaks, edit output)
  }

  framer.finish(edit output)
  output
}
