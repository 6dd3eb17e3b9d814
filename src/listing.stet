// Sums up each series of a run, for `list`.
import ./labels as labeling { Labels, Name }
import ./scans { Decoded, Whole }

data Span { from: Whole, to: Whole }
data Summary { scans: Int = 0, peaks: Int = 0, strays: Int = 0, times: Span? = none }

// The map keeps the series in order of first appearance.
pub type Listing { summaries: Map<Name?, Summary> = Map() }

pub fn Listing.new() -> Listing { Listing {} }

pub fn Listing.add(edit self, labels: Labels, scan: Decoded) {
  edit summary = @summaries.get_or_insert(labels.series, Summary {})
  summary.scans += 1
  summary.peaks += scan.peaks.size
  summary.strays += scan.stray_count
  time = labels.time else return
  span = summary.times else Span { from: time, to: time }
  summary.times = Span { from: min(span.from, time), to: max(span.to, time) }
}

pub fn Listing.text(self) -> List<u8> {
  var text = List<u8>()
  for series, summary in @summaries {
    if series is some(name) { text.extend(concat(["series=", name, " "])) }
    text.extend("scans={summary.scans} peaks={summary.peaks} strays={summary.strays}")
    if summary.times is some(span) { text.extend(" from={span.from} to={span.to}") }
    text.push('\n')
  }

  text
}
