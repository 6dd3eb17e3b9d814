// Why `find` makes the same choices as `link`. It's told those choices, and each of its steps is
// shown to be the only one that the rule allows.
part of matching

spec data Task { peaks: List<Whole>, tracks: List<Whole>, tolerance: Int, links: List<Size?> }

// Whether `links` follows the rule.
spec fn Task.is_solved(self) -> Bool {
  is_ascending(@peaks)
    and is_ascending(@tracks)
    and @links.size == @peaks.size
    and 0 <= @tolerance <= Int.max_value()
    and (every i in 0..@links.size {
      if @links[i] is some(track) { track < @tracks.size and is_free(@links, i, track) }
    })
    and every i in 0..@links.size { chose_well(@peaks[i], @tracks, @tolerance, @links, i) }
}

// Whether no peak can reach two of the tracks from `first` to `last`.
spec fn Task.are_apart(self, first: Int, last: Int) -> Bool {
  every track in max(first, 0)..min(last, @tracks.size - 1) {
    @tracks[track + 1] - @tracks[track] > 2 * @tolerance
  }
}

// Whether the choices of the peaks before the cursor have been written down, and took no track from
// the cursor on. A free track's shift may be anything that's out of reach.
spec fn Task.is_recorded(self, at: Cursor, shifts: [Shift], strays: [Whole]) -> Bool {
  @links.size == @peaks.size
    and shifts.size == @tracks.size
    and strays.size == @peaks.size
    and at.stray <= at.peak <= @peaks.size
    and at.track <= @tracks.size
    and (every i in 0..at.peak {
      if @links[i] is some(track) {
        track < at.track and shifts[track] == @peaks[i] - @tracks[track]
      }
    })
    and (every track in 0..shifts.size {
      if is_free(@links, at.peak, track) { not (-@tolerance <= shifts[track] <= @tolerance) }
    })
    and strays[..at.stray] == strays_among(@peaks, @links, at.peak)
}

// Whether `behind` has, in order, each free track before `ahead` that the peak could reach.
spec fn Task.is_stacked(self, peak: Int, ahead: Int, behind: [Size]) -> Bool {
  if peak < 0 or ahead > @tracks.size { return false }
  if peak >= @peaks.size { return true }
  (every j in 0..behind.size {
    every i in 0..j { behind[i] < behind[j] }
  })
    and (every track in behind {
      track < ahead and is_free(@links, peak, track) and @tracks[track] <= @peaks[peak]
    })
    and every track in 0..ahead {
      if is_free(@links, peak, track) {
        behind.has(track) or @peaks[peak] - @tracks[track] > @tolerance
      }
    }
}

// Whether nothing before the cursor matters any more.
spec fn Task.is_settled(self, at: Cursor, shifts: [Shift], strays: [Whole]) -> Bool {
  @is_recorded(at, shifts, strays)
    and (at.peak == @peaks.size or every track in 0..at.track {
      if is_free(@links, at.peak, track) { @peaks[at.peak] - @tracks[track] > @tolerance }
    })
}

proof fn the_rest_are_strays(task: Task, at: Cursor, shifts: [Shift], strays: [Whole]) {
  spec is_over = task.is_solved()
    and task.is_settled(at, shifts, strays)
    and (at.track >= task.tracks.size or at.peak >= task.peaks.size)
  claim if is_over {
    every i in at.peak..task.peaks.size { task.links[i] is none }
  }

  claim if is_over {
    strays[..at.stray] + task.peaks[at.peak..]
      == strays_among(task.peaks, task.links, task.peaks.size)
  }

  if is_over {
    prove every i in at.peak..=task.peaks.size {
      strays_among(task.peaks, task.links, i) == strays[..at.stray] + task.peaks[at.peak..i]
    }
  }
}

pub proof fn strays_ascend(matches: Matches, peaks: [Whole], tracks: [Whole], links: [Size?]) {
  require is_ascending(peaks), matches.describes(peaks, tracks, links)
  claim is_ascending(matches.strays)

  prove every count in 0..=peaks.size {
    is_ascending(strays_among(peaks, links, count))
      and every stray in strays_among(peaks, links, count) {
        count > 0 and stray <= peaks[count - 1]
      }
  }
}

pub proof fn no_peak_is_lost(
  matches: Matches,
  peaks: [Whole],
  tracks: [Whole],
  links: [Size?],
  mass: Whole,
) {
  require matches.describes(peaks, tracks, links)
  require every i in 0..links.size {
    if links[i] is some(track) { is_free(links, i, track) }
  }

  claim matches.peaks_at(tracks, mass) == peaks.count_of(mass)

  all = range_list(0, tracks.size)
  prove every count in 0..=peaks.size {
    all.count(track => not is_free(links, count, track) and matches.moves_to(tracks, track, mass))
        + strays_among(peaks, links, count).count_of(mass)
      == peaks[..count].count_of(mass)
  } by {
    if count > 0 {
      if links[count - 1] is some(taken) {
        count_differs_at(
          all,
          taken,
          track => not is_free(links, count, track) and matches.moves_to(tracks, track, mass),
          track => not is_free(links, count - 1, track) and matches.moves_to(tracks, track, mass),
        )
      } else {
        count_same(
          all,
          track => not is_free(links, count, track) and matches.moves_to(tracks, track, mass),
          track => not is_free(links, count - 1, track) and matches.moves_to(tracks, track, mass),
        )
      }
    }
  }

  count_same(
    all,
    track => not is_free(links, peaks.size, track) and matches.moves_to(tracks, track, mass),
    track => matches.moves_to(tracks, track, mass),
  )
}
