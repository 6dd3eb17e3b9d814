# peakpack

A mass spectrometer produces thousands of scans for each sample, and they take a lot of room as
text. peakpack packs such a run into a small file, and unpacks it again with every peak exactly as it
was, however faint. A made-up sample packs to a seventh of its size, which is half of what xz gives.

## Packing and unpacking a run

Run these commands in this folder. They build the program, pack the example run, unpack it, and check
that it came back. The last one prints nothing, since the two texts are the same.

    stet build -o peakpack
    ./peakpack pack examples/run.txt -o /tmp/run.pk
    ./peakpack unpack /tmp/run.pk -o /tmp/run.txt
    cmp /tmp/run.txt examples/run.txt

A run is text with a scan on each line. A peak is `mass:strength`, both whole numbers from 0 to
2^63 - 1, and a scan lists its peaks lightest first. An empty line is a scan with no peaks. With no
file, or `-`, a command reads standard input, and with no `-o` it writes to standard output.

    printf '195:4200 196:410\n\n195:5100\n' | ./peakpack pack --tolerance 0 | ./peakpack unpack

The exit code is 1 for bad or damaged input, and 2 for a wrong command line or a file that can't be
read or written. In any command, an option that's given twice takes its last value.

### Options for packing

`pack` follows each substance from scan to scan as a *track*, and forecasts its next strength. It
also learns companion peaks, such as isotopes, that sit a fixed distance away at a steady ratio. A
peak that continues no track is a *stray*, and takes more room. Two options say how tracks are
followed. They don't change what comes back, and `unpack` finds them in the packed run.

| Option of `pack` | Default | Meaning |
|-|-|-|
| `--tolerance N` | 3 | How far a peak's mass may be from its track's. Set it a little above the masses' jitter, and **to 0 if masses are in whole daltons** |
| `--max-absence N` | 3 | How many of its series' scans in a row a track may miss before it's retired |

### Times and series

Before its peaks, a line may have the labels `time=N`, `series=NAME` or both. N is a whole number
like a mass, in any unit, and NAME is 1 to 32 ASCII letters, digits, `+`, `-`, `.` or `_`. Scans with
the same name form a series, and those with no name form one more. Each series has its own tracks. So
if an instrument takes turns between kinds of scan, give each kind a name, or the tracks can't follow
it.

    printf 'time=10 series=pos 195:4200\ntime=20 series=neg 193:80\n' | ./peakpack pack -o /tmp/two.pk
    ./peakpack unpack /tmp/two.pk --series neg --from 15

That prints only `time=20 series=neg 193:80`, since a scan has to meet every option that's given. The
whole run is still read and checked.

| Option of `unpack` | Keeps only |
|-|-|
| `--series NAME` | That series |
| `--from N` | Scans that have a time, of at least N |
| `--to N` | Scans that have a time, of at most N |

### Adding scans to a run

`pack --append` adds scans after those of the packed run that `-o` names, which has to be a plain
file that exists. The result is one run, just as if both texts had been packed at once.

    printf 'time=30 series=pos 195:5100\n' | ./peakpack pack --append -o /tmp/two.pk

The run keeps its own tolerance and longest absence, so neither option may be given. A bad line or a
damaged run leaves the file as it was, and text with no scans changes nothing. In messages, lines
count from the new text's start. Appends to one run wait for each other, and any command whose `-o`
names that run waits for an append to end before it replaces it.

### Listing a run

    ./peakpack list /tmp/two.pk

This prints a line for each series, in order of first appearance:

    series=pos scans=2 peaks=2 strays=1 from=10 to=30
    series=neg scans=1 peaks=1 strays=1 from=20 to=20

`strays` counts the peaks that continued no track, which include all of a series' first scan. A large
share may mean that the tolerance is too small. `from` and `to` are the least and greatest times, if
the series has any.

## Size and speed

These sizes are for a made-up sample of 5,000 scans and 5.8 million peaks, which
`python3 test/make_run.py 5000 400 200` prints.

| Text | gzip -9 | xz -9 | Gaps and sizes alone | peakpack |
|-|-|-|-|-|
| 68.3 MB | 28.4 MB | 19.5 MB | 18.2 MB | 9.4 MB, or 13 bits a peak |

Both directions work a scan at a time, on up to four cores, and the packed bytes are the same on any
number of them. These times are for a run of 30,000 similar scans, with 37 million peaks in 441 MB of
text, from file to file on a machine with AVX-512. They include syncing the output.

| | `pack` | `unpack` |
|-|-|-|
| Four cores | 0.6 s, in 15 MB | 0.8 s, in 12 MB |
| One core, as with `STET_CORES=1` | 1.8 s, in 4 MB | 1.8 s, in 4 MB |

Two runs that take turns as two series pack about as small as they do apart.

## Limits

No real instrument's data has been tried.

**A text that's unfinished.** Let the instrument finish before you pack its text and delete it.
- A last line with no line ending is still packed, but `pack` gives its number in a warning on
  standard error, since `990581:86` may be all that's left of `990581:8680`. A text that's cut at a
  line's end can't be told from a whole one.
- If a text file, named or redirected, changes between being opened and being read to its end, `pack`
  refuses it with exit code 2. The file that `-o` names stays as it was, and a run that's sent to
  standard output is left cut short. A later change can't be noticed, nor one that keeps the file's
  size and modification time, nor a new file that takes a redirected one's name.

**Replacing a file**
- An append replaces the file whole, so the disk needs room for a second copy. Other hard links to
  the file keep the old run, and permissions that are changed during an append may be undone.
- Other programs don't wait for an append, and nor does the shell's `>`. An append that finds that
  one has changed the run fails with exit code 2, but a change in the instant before it ends is lost.
- A command waits for the lock that `flock` takes. So one that's run under `flock` on its own output,
  as in `flock run.pk peakpack pack -o run.pk`, **waits forever.**
- If the disk fails at the very end of a command, the output may already have been replaced, though
  the exit code is 2. So `list` the run before you repeat an append.

**Memory and time**
- Memory grows with the size of the largest scans, by about 250 bytes for each peak or track, however
  well the run packs and wherever the output goes. But if a large `--max-absence` keeps far more
  tracks than a scan has peaks, `pack` on four cores can take up to 3 KB for each.
- Every track costs time in every scan of its series until it's retired, so with a huge
  `--max-absence` the time can grow with the square of the run's length.
- Each scan costs about a microsecond and at least 8 bytes, however few peaks it has.
- `list` unpacks the whole run, on one core. An append unpacks it and packs it again, a scan at a
  time and on one core, so however little it adds, it takes about the time and memory of both
  together.

**Series**
- Each series holds some memory until the run ends: 5,000 of them, each with 20 scans of 10 peaks,
  take 0.2 s and 22 MB, and a million of one small scan take 2.5 GB.
- After the first eight, series share entropy coders until they've had 128 scans, or more if there
  are many, so they may pack less well than they would apart.
- `unpack` can't choose the series with no name by itself, since `--series` needs a name. Nor can it
  choose two, since `--series pos --series neg` gives only `neg`.

**Formats**
- `pack` writes format 3, which earlier versions can't read. It's format 2 with labels, and takes one
  more byte for a scan that has none.
- Runs in formats 1 and 2 can still be unpacked and listed, and adding scans to one turns it into
  format 3. Format 1 takes one core, and about 8 s for the 441 MB run above.

## What's proved

These rules are proved of the code that `pack` and `unpack` run, for any input. Each is about one
step of the work, and supposes that the step is handed the right things and runs to its end. **That a
whole run comes back isn't proved,** and the next section lists all that's left to tests.
`stet prove --list-claims` lists the claims, and src/proofs has their lemmas.

**Text**
- A line is accepted just if it has at most one time and one series, both well formed, and then a
  list of peaks in order of mass. The parser gives exactly the labels and peaks that it spells. Only
  scans that are in order reach the packer.
- A scan is written as exactly its labels and peaks, with single spaces and plain numbers, and that
  line parses back to them.

**Matching, in every format**
- Each peak continues at most one track, and no track is continued by two peaks of a scan.
- Each peak, in the scan's order, takes the nearest free track within tolerance, or the lighter of
  two that are as near. It's a stray only if there's none.
- The tracks are always in order of mass, which the matcher relies on.

**Tracks, in formats 2 and 3**
- A track outlives a scan just if a peak continues it, or it has had two peaks and hasn't yet missed
  `--max-absence` scans in a row.
- Every stray starts one track, and a track's mass is that of its latest peak.
- Suppose that `pack` and `unpack` start a scan with the same tracks, and that the strays' masses and
  each track's move or absence are read back unchanged. Then `unpack` gets back every mass in order,
  and ends with the same tracks as `pack`.
- The tolerance and the longest absence read back as they were written.

**Tracks, in format 1**
- No track is kept that has been absent too long, and an absent one that has had two peaks is never
  retired early.

**Series and labels**
- `pack` puts two scans in the same series just if they have the same name, or both have none.
- It matches a scan only against that series' tracks. In `pack` and in `unpack`, a scan leaves every
  other series' tracks exactly as they were, so it can't retire one.
- If `pack` and `unpack` have seen the same labels so far, a scan's time and series read back as
  they were written.
- A scan is chosen just if it meets every option, and `unpack` writes no scan that isn't chosen.

**Single numbers**

A mass or a strength is stored as a short code for how far it is from a guess, or else by its size.
These rules suppose that `unpack` makes the same guess as `pack` and reads the same code.
- From format 2 on, a track's absence comes back from its code, and so does a mass or a strength
  that's near its guess, provided that a float holds each strength below 2^24 - 1 exactly.
- A strength that's far from its guess comes back, however bad the guess. In format 1, that goes for
  any mass or strength that has a guess.
- From format 2 on, any number that's stored by its size comes back, and the coder always leaves
  room for every code, however rare it has been.

**Damage and appending**

Each packed scan has a checksum. It's proved that the checks below are made, and not that they work.
- `unpack` writes a scan, and an append packs an old one again, only after those very labels and
  peaks have passed their checksum.
- An append packs as many old scans as it unpacks. It packs the new ones only after checking that
  the old run has ended, and no old one after them.

## What's only tested

- **That a whole run comes back** is tested on generated, crowded, extreme and large runs. That
  covers the entropy coders, the forecasts, the strays' gaps and sizes, the framing and the passing
  of scans between stages and cores. The result is also checked on every unpack, against a CRC-32 of
  the labels and peaks that were packed. `pack` doesn't unpack what it writes.
- **What the proofs suppose** is tested. Each step has to be handed the options that you typed, the
  scan's own series, and the tracks as that series' last scan left them. `unpack` has to make the
  same guesses as `pack`, read back the same codes, strays and moves, and in format 1 have the same
  tracks. Nothing may panic or run forever. That a float holds each strength below 2^24 - 1 exactly
  is tested for every one of them.
- **That a damaged or cut-short run is refused,** and without a crash, is tested.
- **That stored runs stay readable** is tested by test/pinned.stet, which pins every byte of each
  format on six made-up runs of up to 20,000 scans, at different settings. A change that only shows
  in some other run could still get past it.
- **Reading a text** is tested for how it's cut into lines, which mistake a bad line is reported for,
  the warning for a last line with no ending, and refusing a text that changes.
- **Writing the output** is tested to include every chosen scan, to be the same on any number of
  cores, and to pass each scan on at once to every kind of pipe or terminal. It's also tested never
  to go to the input, and to leave an old file whole when a command fails or is killed.
- **An append** is tested to keep the run's settings, and to give the same bytes as packing the whole
  text, from every format, so that `unpack` gives exactly the old scans and the new ones. It's also
  tested to happen whole or not at all, and to lose nothing when other commands replace the run at
  the same time.
- **Costs** are tested for the size of runs that take turns, for many series and for `unpack`'s
  memory. That matching takes one pass is tested on scans of a million peaks.
- **`list`,** unpacking scan by scan and the learning of companions are tested.

`stet prove` checks the proofs, and `stet test --scripts` runs the tests.

## Where things are

| Path | What it has |
|-|-|
| src/main.stet | The commands. The top of src/main.tests says where each subject's end-to-end tests are |
| src/lines.stet | Reading the text |
| src/output.stet | Saving the output, and taking turns at a file |
| src/append.stet | Replacing a run with a longer one |
| src/pipeline | Spreading the work over the cores |
| src/archive.stet | The layout of a packed run |
| src/roster.stet, src/codec.stet | The layout of a scan's labels, and of its peaks |
| src/format1 | The old codec |
| test | Scripts that try the built program |
| NOTES.md | The rules that must always hold, and the finer points of behavior |
