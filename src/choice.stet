// Which scans `unpack` gives.
import ./labels as labeling { Labels, Name }
import ./scans { Whole }

pub data Choice { series: Name? = none, from: Whole? = none, to: Whole? = none }

pub fn Choice.keeps(self, labels: Labels) -> Bool {
  // A scan has to meet every option that's given, and one with no time meets neither bound.
  claim result
    == ((@series is none or labels.series == @series)
      and (if @from is some(from) { labels.time is some(time) and time >= from })
      and (if @to is some(to) { labels.time is some(time) and time <= to }))

  // With no options, no scan is left out.
  claim if self == Choice {} { result }

  if @series is not none and labels.series != @series { return false }
  time = labels.time else return @from is none and @to is none
  (@from else time) <= time <= (@to else time)
}
