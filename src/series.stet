// What a stage of the codec keeps apart for each series of a run.

// The series with no name is 0, and the rest are numbered in order of first appearance.
pub type Series = Size
pub const unnamed: Series = 0

// A state for each series, which is `blank` until that series' first scan.
pub type PerSeries<T: Copy + Owned> { pub readonly blank: T, states: List<T> = [] }

pub fn PerSeries.new<T: Copy + Owned>(take blank: T) -> PerSeries<T> { PerSeries { blank } }

pub fn PerSeries.get(self, series: Series) -> read T {
  if series < @states.size { @states[series] } else { @blank }
}

pub inline fn PerSeries.at(edit self, series: Series) -> edit T {
  @states.grow_to(series + 1, @blank)
  @states[series]
}

pub spec fn PerSeries.has_only_changed(self, series: Series, before: PerSeries<T>) -> Bool {
  every other: Series { other == series or identical(@get(other), before.get(other)) }
}
