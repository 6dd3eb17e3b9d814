# Notes

## Open questions about the spec
- **What does a run look like?** The spec names no file format. It's text here, with a scan on each
  line and each peak written as `mass:strength`.
- **How wide is the tolerance, and how long is too long?** The spec gives no numbers, and they depend
  on the instrument. Both are options of `pack`, and are stored in the packed run.
- **What unit are masses in?** The default tolerance of 3 suits fine units, such as thousandths of a
  dalton. With whole daltons nothing is lost, but a run packs about a third larger than it does at 0.
- **Who gets a track that two peaks want?** Peaks choose in the order of the scan, so the lighter one
  gets it, even if the heavier one is nearer. A peak halfway between two tracks takes the lighter.
- **Should a last line with no line ending be refused?** It's accepted, so text that's cut short, or
  that the instrument is still writing, can pack with no warning. If it stops inside `990581:8680`,
  the peak may be stored as `990581:86`. Refusing it would catch that, but would also refuse whole
  files that just lack the last line ending.
- **Do instruments alternate between two kinds of scan?** A peak that's only in every other scan
  never gets a track, whatever `--max-absence` is, since a track of one peak is retired at once.
  Nothing is lost, but two made-up runs that take turns pack to 17.8 MB, against 9.4 MB end to end.
  Letting such tracks wait would need a new format.
- **Should `pack` check its own work?** It doesn't unpack what it writes, so a slip in the codec
  would only show when the run is opened. Checking would take about twice the work.
- **May the packed bytes change?** The ticket for speed keeps every answer, and asks that old data
  still opens. That's taken to allow a new format, so `pack` writes format 2, which programs from
  before it refuse. Long runs like the ticket's pack to within about 1% of their old size. Each scan takes about 3
  bytes more, which shows in runs that are short or have very small scans.

## Rules that must always hold
1. Every peak comes back with its own mass and strength, in its own place in its own scan, however
   faint it is.
2. A peak continues at most one track, and no track is continued by two peaks of one scan.
3. A peak takes the nearest free track within tolerance, and is a stray only if there's none.
4. A track that has been absent too long is retired, after the same scan in `pack` and in `unpack`.
5. A scan is matched in one merging pass, and can be unpacked before any later scan has arrived.
6. A packed run that's damaged or cut short is refused, and never gives a wrong scan.
7. A command that fails never spoils a file that was already there.
8. A run that any earlier version packed still unpacks, whatever its format, length and settings.
9. The output, and any report of bad input, are the same on any number of cores.

## Other rules
- Peaks are kept exactly, but their spelling isn't. Tabs, extra spaces, leading zeros, CR LF and a
  byte-order mark are accepted, and come back as single spaces, plain numbers and LF.
- A strength of 0 is a peak like any other. Peaks may share a mass, and keep their order.
- A scan that's out of order is refused with its line's number, and isn't sorted.
- A track's mass is that of its latest peak.
- Every stray starts a track, which is retired at once unless the very next scan continues it.
  `--max-absence` applies from a track's second peak on.
- Of two peaks at a fixed distance, the heavier is the companion, and is forecast from the lighter,
  or from the lighter's own leader if it has one.
- When a run is damaged, the scans before the damage still go to standard output, or to a pipe, a
  terminal or a /dev/fd/N that's named with `-o`. But a file named with `-o` is left as it was.
  Nothing after the damage can be recovered. Damage to a frame's size may be reported as a run
  that's cut short.
- Nothing may follow the end of a packed run, so two can't be joined with `cat`.
- A command won't write to the file that it reads, whether that's named or redirected. But the shell
  empties the file in `pack run.txt > run.txt` before the command can refuse.
- `pack` won't write to standard output if that's a terminal.
- A small packed run can unpack to a very large one. The only limit on a scan's size is that tracks
  are numbered in 30 bits, so the program stops at about a billion at once, if memory lasts that long.
