# peakpack

Packs a run of mass spectra without loss. It links peaks across scans into tracks, forecasts each
track's next strength, and learns companion peaks, such as isotopes, that sit a fixed distance away
at a steady ratio. Stray peaks are coded as gaps and sizes. Both directions work a scan at a time,
with each stage of the work on a different few scans, on up to four cores. A scan may have a time
and a series, and each series has its own tracks.

## Running it

    stet build -o peakpack
    ./peakpack pack examples/run.txt -o /tmp/run.pk
    ./peakpack unpack /tmp/run.pk | cmp - examples/run.txt
    printf '195:4200 196:410\n\n195:5100\n' | ./peakpack pack --tolerance 0 | ./peakpack unpack

A run is text with a scan on each line. A peak is `mass:strength`, both whole numbers from 0 to
2^63 - 1, and a scan lists its peaks lightest first. An empty line is a scan with no peaks. With no
file, or `-`, a command reads standard input, and with no `-o` it writes to standard output.

A last line with no line ending is still packed, but `pack` gives its number in a warning on
standard error, since `990581:86` may be all that's left of `990581:8680`. In an append, lines count
from the new text's start. A text that's cut at a line's end can't be told from a whole one.

If a text file, named or redirected, changes between being opened and being read to its end, `pack`
refuses it with exit code 2. The file that `-o` names stays as it was, and a run that's sent to
standard output is left cut short. A later change can't be noticed, nor one that keeps the file's
size and modification time, nor a new file that takes a redirected one's name. So let the instrument
finish before you pack its text and delete it.

Before its peaks, a line may have `time=N`, `series=NAME` or both. N is a whole number like a mass,
in any unit, and NAME is 1 to 32 ASCII letters, digits, `+`, `-`, `.` or `_`. Scans with the same
name form a series, and those with no name form one more. If an instrument takes turns between kinds
of scan, give each kind a name, or the tracks can't follow it.

    printf 'time=10 series=pos 195:4200\ntime=20 series=neg 193:80\n' | ./peakpack pack -o /tmp/two.pk
    ./peakpack unpack /tmp/two.pk --series neg --from 15
    ./peakpack list /tmp/two.pk

| Option of `pack` | Default | Meaning |
|-|-|-|
| `--tolerance N` | 3 | How far a peak's mass may be from its track's. Set it a little above the masses' jitter, and **to 0 if masses are in whole daltons** |
| `--max-absence N` | 3 | How many of its series' scans in a row a track may miss before it's retired |

They don't change what comes back, and `unpack` finds them in the packed run.

`pack --append` adds scans after those of the packed run that `-o` names, which has to be a plain
file that exists. The result is one run, just as if both texts had been packed at once.

    printf 'time=30 series=pos 195:5100\n' | ./peakpack pack --append -o /tmp/two.pk

The run keeps its own tolerance and longest absence, so neither option may be given. The file is
replaced whole, so the disk needs room for a second copy, and a bad line or a damaged run leaves it
as it was. Text with no scans changes nothing.

Appends to one run wait for each other, and any command whose `-o` names that run waits for an
append to end before it replaces it. Other programs don't wait, and nor does the shell's `>`. An
append that finds that one has changed the run fails with exit code 2, but a change in the instant
before it ends is lost.

- A command waits for the lock that `flock` takes, so one that's run under `flock` on its own output,
  as in `flock run.pk peakpack pack -o run.pk`, waits forever.
- Other hard links to the file keep the old run after an append.
- Permissions that are changed during an append may be undone.
- If the disk fails at the very end of a command, the output may already have been replaced, though
  the exit code is 2. So `list` the run before you repeat an append.

| Option of `unpack` | Keeps only |
|-|-|
| `--series NAME` | That series |
| `--from N` | Scans that have a time, of at least N |
| `--to N` | Scans that have a time, of at most N |

A scan has to meet every option that's given. The whole run is still read and checked. The series
with no name can't be chosen by itself, since `--series` needs a name.

In any command, an option that's given twice takes its last value. So `--series pos --series neg`
gives only `neg`.

`list` prints a line for each series, in order of first appearance:

    series=pos scans=4 peaks=7 strays=2 from=1000 to=2500

`strays` counts the peaks that continued no track, so a large share may mean that the tolerance is
too small. `from` and `to` are the least and greatest times, if the series has any.

The exit code is 1 for bad or damaged input, and 2 for a wrong command line or a file that can't be
read or written.

## Size and speed

These are for a made-up sample of 5,000 scans and 5.8 million peaks, which
`python3 test/make_run.py 5000 400 200` prints. No real instrument's data has been tried.

| Text | gzip -9 | xz -9 | Gaps and sizes alone | peakpack |
|-|-|-|-|-|
| 68.3 MB | 28.4 MB | 19.5 MB | 18.2 MB | 9.4 MB, or 13 bits a peak |

These are for a run of 30,000 similar scans, with 37 million peaks in 441 MB of text, from file to
file on a machine with AVX-512. They include syncing the output.

| | `pack` | `unpack` |
|-|-|-|
| Four cores | 0.6 s, in 15 MB | 0.8 s, in 12 MB |
| One core, as with `STET_CORES=1` | 1.8 s, in 4 MB | 1.8 s, in 4 MB |

The packed bytes are the same on any number of cores. Memory grows with the size of the largest
scans, by about 250 bytes for each peak or track, however well the run packs and wherever the output
goes. But if a large `--max-absence` keeps far more tracks than a scan has peaks, `pack` on four
cores can take up to 3 KB for each. Each scan also costs about a microsecond and at least 8 bytes,
however few peaks it has. Every track costs time in every scan of its series until it's retired, so
with a huge `--max-absence` the time can grow with the square of the run's length. `list` unpacks
the whole run, on one core. An append unpacks it and packs it again, a scan at a time and on one
core, so however little it adds, it takes about the time and memory of both together.

Two runs that take turns as two series pack about as small as they do apart. Each series holds some
memory until the run ends: 5,000 of them, each with 20 scans of 10 peaks, take 0.2 s and 22 MB, and
a million of one small scan take 2.5 GB. After the first eight, series share entropy coders until
they've had 128 scans, or more if there are many, so they may pack less well than they would apart.

`pack` writes format 3, which is format 2 with labels, and takes one more byte for a scan that has
none. Earlier versions can't read it. Runs in their formats, 1 and 2, can still be unpacked and
listed. Format 1 takes one core, and about 8 s for the run in the table. Adding scans to such a run
turns it into format 3.

## What's proved

These are proved of the code that `pack` and `unpack` run, for any input. `stet prove --list-claims`
lists the claims, and src/proofs has their lemmas. Three gaps apply to them all:

- Each rule is about one step of the work, and **that a whole run comes back is only tested.**
- That each step is handed the right things is only tested. Those are the options that you typed,
  the scan's own series, and the tracks as that series' last scan left them.
- That nothing panics or runs forever is only tested.

**Text**
- A line is accepted just if it has at most one time and one series, both well formed, and then a
  list of peaks in order of mass. The parser gives exactly the labels and peaks that it spells. Only
  scans that are in order reach the packer.
- A scan is written as exactly its labels and peaks, with single spaces and plain numbers, and that
  line parses back to them.

Cutting the input into lines, and which mistake a bad line is reported for, are only tested.

**Matching, in every format**
- Each peak continues at most one track, and no track is continued by two peaks of a scan.
- Each peak, in the scan's order, takes the nearest free track within tolerance, or the lighter of
  two that are as near. It's a stray only if there's none.
- The tracks are always in order of mass, which the matcher relies on.

That matching takes one pass is only tested, on scans of a million peaks.

**Tracks, in formats 2 and 3**
- A track outlives a scan just if a peak continues it, or it has had two peaks and hasn't yet missed
  `--max-absence` scans in a row.
- Every stray starts one track, and a track's mass is that of its latest peak.
- If `pack` and `unpack` start a scan with the same tracks, `unpack` gets back every mass in order,
  and ends with the same tracks as `pack`. That supposes that the strays' masses and each track's
  move or absence are stored and read back unchanged, which is only tested.
- The tolerance and the longest absence read back as they were written.

**Tracks, in format 1**
- No track is kept that has been absent too long, and an absent one that has had two peaks is never
  retired early.

That `unpack` has the same tracks as the old `pack` had is only tested.

**Series and labels**
- `pack` puts two scans in the same series just if they have the same name, or both have none.
- It matches a scan only against that series' tracks. In `pack` and in `unpack`, a scan leaves every
  other series' tracks exactly as they were, so it can't retire one.
- If `pack` and `unpack` have seen the same labels so far, a scan's time and series read back as
  they were written.

**Choosing scans**
- A scan is chosen just if it meets every option, and `unpack` writes no scan that isn't chosen.

That every chosen scan is written is only tested.

**Single numbers**

A mass or a strength is stored as a short code for how far it is from a guess, or else by its size.
These rules suppose that `unpack` makes the same guess as `pack` and reads the same code, which is
only tested.
- From format 2 on, a track's absence comes back from its code, and so does a mass or a strength
  that's near its guess. That relies on a float holding each strength below 2^24 - 1 exactly, which
  is tested for every one of them.
- A strength that's far from its guess comes back, however bad the guess. In format 1, that goes for
  any mass or strength that has a guess.
- From format 2 on, any number that's stored by its size comes back, and the coder always leaves
  room for every code, however rare it has been.

**Damage and appending**

Each packed scan has a checksum.
- `unpack` writes a scan, and an append packs an old one again, only after those very labels and
  peaks have passed that check.
- An append packs as many old scans as it unpacks. It packs the new ones only after checking that
  the old run has ended, and no old one after them.

It's proved that those two checks are made, and not that they work. **That a damaged or cut-short
run is refused is only tested.** So is that an append keeps the run's settings, and that `unpack`
then gives exactly the old scans and the new ones.

## What's only tested or checked

- **The whole round trip isn't proved.** The entropy coders, the forecasts, the strays' gaps and
  sizes, the framing and the passing of scans between stages and cores are only tested, on
  generated, crowded, extreme and large runs. The result is also checked on every unpack, against a
  CRC-32 of the labels and peaks that were packed. `pack` doesn't unpack what it writes.
- **`list` is only tested,** as are the size of runs that take turns and the cost of many series.
- **Stored runs stay readable.** test/pinned.stet pins every byte of each format on six made-up
  runs of up to 20,000 scans, at different settings. A change that only shows in some other run
  could still get past it.
- Unpacking scan by scan, the learning of companions, the same output on any number of cores,
  refusing damaged runs without a crash, and leaving an old output file whole when a command fails
  or is killed are all tested. So are refusing to write to the input, and passing each scan on at
  once to every kind of pipe or terminal.
- Refusing a text that changes, the warning for a last line with no ending, and `unpack`'s memory
  are only tested.
- An append is tested to give the same bytes as packing the whole text, from every format, to happen
  whole or not at all, and to lose nothing when other commands replace the run at the same time.

The layout of a packed run is at the top of src/archive.stet, that of a scan's labels in
src/roster.stet, and that of its peaks in src/codec.stet. src/lines.stet reads the text,
src/pipeline spreads the work over the cores, src/append.stet replaces a run with a longer one,
and src/format1 has the old codec.
