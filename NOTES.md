# Notes

## Open questions about the spec
None.

## Rules that must always hold
1. Every peak comes back with its own mass and strength, in its own place in its own scan, however
   faint it is.
2. A peak continues at most one track, and no track is continued by two peaks of one scan.
3. A peak takes the nearest free track within tolerance, and is a stray only if there's none.
4. A track that has been absent too long is retired, after the same scan in `pack` and in `unpack`.
5. A scan is matched in one merging pass, and can be unpacked before any later scan has arrived.
6. A packed run that's damaged or cut short is refused, and never gives a wrong scan.
7. A command that fails never spoils a file that was already there.
8. A run that any earlier version packed still unpacks, whatever its format, length and settings.
9. The output, and any report of bad input, are the same on any number of cores.
10. A peak never continues another series' track, and other series' scans never change when a track
    is retired. Every rule for tracks applies to a series as if it were alone in the run.
11. Every scan comes back with exactly its own time and series, and damage never gives a wrong
    label.
12. Choosing scans gives exactly the matching lines of a whole unpack.
13. After an append, `unpack` gives exactly the old scans and then the new ones, each with its own
    labels and peaks.
14. A successful `pack` has stored all of its text, and no scan that wasn't there.
15. An append never undoes another successful command's work.

## Other rules
- Peaks are kept exactly, but their spelling isn't. Tabs, extra spaces, leading zeros, CR LF and a
  byte-order mark are accepted, and come back as single spaces, plain numbers and LF. A text that's
  only a mark has no scans, and one that's a mark and a line ending has one empty scan.
- A last line with no line ending is packed with a warning, even if it's only blanks. A CR by itself
  isn't an ending, so a text that's cut inside a CR LF has a bad line.
- A named text that's replaced by another file has changed. One that's only moved, removed or given
  other permissions hasn't. A bad line in a text that had changed by then is reported as the change.
- Labels may be in either order, and come back time first. A label that's unknown, malformed, given
  twice or after a peak is refused with its line's number. Times may repeat or go back, and a time
  of 0 differs from no time.
- Scans with the same name form a series, and those with no name form one more. Case matters.
- A strength of 0 is a peak like any other. Peaks may share a mass, and keep their order.
- A scan that's out of order is refused with its line's number, and isn't sorted.
- Peaks choose tracks in the order of the scan, so the lighter of two gets a track that both want,
  even if the heavier is nearer. A peak halfway between two tracks takes the lighter.
- A track's mass is that of its latest peak.
- Every stray starts a track, which is retired at once unless the very next scan of its series
  continues it. `--max-absence` applies from a track's second peak on, counts only that series'
  scans, and has no cap.
- Of two peaks at a fixed distance, the heavier is the companion, and is forecast from the lighter,
  or from the lighter's own leader if it has one.
- Two long runs that take turns as two series pack to within 3% of their sizes packed apart.
- There's no limit on the number of series. 5,000 of them, each with 20 scans of 10 peaks, take a
  few seconds at most and under 200 MB.
- A run with no labels takes at most a byte a scan more than it did in format 2.
- `unpack` keeps the scans that meet all of `--series`, `--from` and `--to` that are given. Either
  bound leaves out scans with no time. N is only digits, as in a label, so `+5` is refused. Damage
  outside the chosen scans is still refused.
- `list` prints a line for each series, in order of first appearance, and nothing for a damaged run.
  Its `strays` are the peaks that continued no track, so they include all of a series' first scan.
- When a run is damaged, the scans before the damage still go to standard output, or to a pipe, a
  terminal or a /dev/fd/N that's named with `-o`. But a file named with `-o` is left as it was.
  Nothing after the damage can be recovered. Damage to a frame's size may be reported as a run
  that's cut short.
- Nothing may follow the end of a packed run, so two can't be joined with `cat`.
- `pack --append` gives the very run that packing both texts at once would, with the old run's
  settings. So tracks carry on across the join, and a run in format 1 or 2 becomes format 3.
- `--append` with `--tolerance` or `--max-absence` is exit code 2, whatever the value. So is an `-o`
  that's absent or isn't a plain file that exists, and no file is made. A link to one is followed.
- An append checks the whole old run, and refuses a damaged one even if there's nothing to add. Text
  with no scans leaves the file untouched, in whatever format. A bad line's number counts from the
  start of the new text.
- Appends to one run take turns, and all are kept. A turn lasts until its text ends, and the others
  wait silently for as long as that takes.
- Any other command that replaces a file waits for a turn too, but only once its output is whole, so
  it keeps nobody waiting while it works. A `pack` whose text has changed by then is refused.
  There's no turn if the file is missing or can't be read, or if the disk has no locks.
- A turn is the lock that `flock` takes on the file, so `flock run.pk peakpack pack -o run.pk` waits
  forever.
- A command won't write to its input, whether that's named or redirected. But the shell empties the
  file in `pack run.txt > run.txt` before the command can refuse.
- `pack` won't write to standard output if that's a terminal.
- A small packed run can unpack to a very large one. The only limit on a scan's size is that tracks
  are numbered in 30 bits, so the program stops at about a billion at once, if memory lasts that
  long.
