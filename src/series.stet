// What a stage of the codec keeps apart for each series of a run.

// The series with no name is 0, and the rest are numbered in order of first appearance.
pub type Series = Size
pub const unnamed: Series = 0

// A state for each series, which is `blank` until that series' first scan.
pub type PerSeries<T: Copy + Owned> { pub readonly blank: T, states: List<T> = [] }

pub fn PerSeries.new<T: Copy + Owned>(take blank: T) -> PerSeries<T> { PerSeries { blank } }

pub fn PerSeries.get(self, series: Series) -> read T {
  if series < @states.size { @states[series] } else { @blank }
}

pub inline fn PerSeries.at(edit self, series: Series) -> edit T {
  @states.grow_to(series + 1, @blank)
  @states[series]
}

pub spec fn PerSeries.has_only_changed(self, series: Series, before: PerSeries<T>) -> Bool {
  every other: Series { other == series or identical(@get(other), before.get(other)) }
}

// Entropy coders for the series. One packs best with odds that it has learned alone, but a coder
// takes about 100 KB, which is too much for each of thousands of short series. So the first few
// series get a coder each at once, and later ones share one until they've earned their own. Both
// ends have to hand them out alike, so this rule is part of the format.
pub type Coders<T: Copy + Owned> { blank: T, all: List<T>, users: PerSeries<User> }

// `coder` is an index of `all`.
data User { coder: Size = shared_coder, scans: Int = 0 }

const shared_coder = 0

// Each time that this many coders have been handed out, the next ones take more scans to earn.
const coders_per_step = 8
const scans_per_step = 128

pub fn Coders.new<T: Copy + Owned>(take blank: T) -> Coders<T> {
  Coders { all: [blank], blank, users: PerSeries(User {}) }
}

// Call this once for each scan.
pub inline fn Coders.for_scan(edit self, series: Series) -> edit T {
  edit user = @users.at(series)
  price = (@all.size - 1) / coders_per_step * scans_per_step
  if user.coder == shared_coder and user.scans >= price {
    user.coder = @all.size
    @all.push(@blank)
  }

  user.scans += 1
  @all[user.coder]
}
