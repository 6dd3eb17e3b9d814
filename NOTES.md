# Notes

## Rules that must always hold
1. After a successful `pack`, `unpack` gives exactly the scans of its whole text, in order, and after
   an append, the old scans and then the new ones. Each scan has its own time and series, and each
   peak its own mass, strength and place, however faint it is.
2. A peak continues at most one track, and no track is continued by two peaks of one scan. It takes
   the nearest free track within tolerance, and is a stray only if there's none.
3. Each series is tracked as if it were alone in the run. A peak never continues another series'
   track, and a track is retired once it has missed too many of its own series' scans, after the
   same scan in `pack` and in `unpack`.
4. A scan is matched in one merging pass, and can be unpacked before any later scan has arrived.
5. A packed run that's damaged or cut short is refused, and never gives a wrong peak or label.
6. A command that fails never spoils a file that was already there.
7. An append never undoes another successful command's work.
8. A run that any earlier version packed still unpacks, whatever its format, length and settings.
9. The output, and any report of bad input, are the same on any number of cores.
10. Choosing scans gives exactly the matching lines of a whole unpack.

## Other rules

**Text**
- Peaks are kept exactly, but their spelling isn't. Tabs, extra spaces, leading zeros, CR LF and a
  byte-order mark are accepted, and come back as single spaces, plain numbers and LF. A text that's
  only a mark has no scans, and one that's a mark and a line ending has one empty scan.
- A last line with no ending is a scan even if it's only blanks. A CR by itself isn't an ending, so a
  text that's cut inside a CR LF has a bad line.
- A named text that's replaced by another file has changed. One that's only moved, removed or given
  other permissions hasn't. A bad line in a text that had changed by then is reported as the change.
- Labels may be in either order, and come back time first. Case matters in a series' name. Times may
  repeat or go back, and a time of 0 differs from no time.
- A strength of 0 is a peak like any other. Peaks may share a mass, and keep their order.
- A bad line is refused with its number. A scan that's out of order is one, and isn't sorted. So is a
  line with a label that's unknown, malformed, given twice or after a peak.

**Tracks and series**
- Peaks choose tracks in the order of the scan, so the lighter of two gets a track that both want,
  even if the heavier is nearer.
- A stray's track is retired at once unless the very next scan of its series continues it.
  `--max-absence` has no cap.
- Of two peaks at a fixed distance, the heavier is the companion, and is forecast from the lighter,
  or from the lighter's own leader if it has one.
- Two long runs that take turns as two series pack to within 3% of their sizes packed apart.
- There's no limit on the number of series. 5,000 of them, each with 20 scans of 10 peaks, take a
  few seconds at most and under 200 MB.

**Packed runs**
- The N of `--from` and `--to` is only digits, as in a label, so `+5` is refused.
- When a run is damaged, `list` prints nothing. `unpack` still gives the scans before the damage to
  standard output, or to a pipe, a terminal or a /dev/fd/N that's named with `-o`. Nothing after the
  damage can be recovered. Damage to a frame's size may be reported as a run that's cut short.
- Nothing may follow the end of a packed run, so two can't be joined with `cat`.
- A small packed run can unpack to a very large one. The only limit on a scan's size is that tracks
  are numbered in 30 bits, so the program stops at about a billion at once, if memory lasts that
  long.

**Outputs and appending**
- A command won't write to its input, whether that's named or redirected. But the shell empties the
  file in `pack run.txt > run.txt` before the command can refuse.
- `pack` won't write to standard output if that's a terminal.
- `--append` follows a link to a run, and never makes a file. It refuses a damaged run even if
  there's nothing to add, and text with no scans leaves a run in its old format.
- An append's turn at a run lasts until its text ends. Any other command takes a turn only once its
  output is whole, so it keeps nobody waiting while it works. Commands wait silently, for as long as
  it takes, and a `pack` whose text has changed by then is refused. There's no turn if the file is
  missing or can't be read, or if the disk has no locks.
