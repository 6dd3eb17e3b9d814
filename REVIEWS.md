# Reviews

## 2027-01-09, of 02d9e85, which has `pack --append`
One small bug was found. No peak or label came back wrong, and nothing panicked.

### Bug: an empty text with a byte-order mark adds a scan that never was
Some Windows programs save an empty UTF-8 file as just those three bytes.

    printf 'time=1 195:4200\n' | peakpack pack -o run.pk
    printf '\357\273\277' > rest.txt
    peakpack pack rest.txt --append -o run.pk
    peakpack list run.pk

- **Right answer:** `scans=1 peaks=1 strays=1 from=1 to=1`, with run.pk untouched. NOTES.md treats
  the mark as spelling, and without it this text is empty. The ticket says "Text with no scans adds
  nothing".
- **What it did:** it exited with 0 and listed `scans=2`, and `unpack` now ends with an empty line.
  The same append turned a copy of examples/format1.pk into format 3. Plain `pack` also gives
  one scan, on one core or four, where an empty file gives none.

### For the owner to decide
Each was seen. NOTES.md names the first, second and fourth, so they aren't counted as bugs.

1. **Should a last line with no line ending be refused, or warned of?** It matters more now, since
   appending is for an instrument that stops partway. Packing `time=1 195:4200 990581:86`, cut from
   `990581:8680`, stores a strength of 86 with exit code 0, and later appends bury that in the run.
   If the second file resumes in mid-line, as `80 990600:5`, it's refused, though joining the two
   texts by hand would have worked.
2. **Should a plain `pack` wait its turn with appends?** With `pack b.txt --append -o run.pk` and
   `pack new.txt -o run.pk` started together, on one-line texts, the plain `pack` exited with 0 and
   its run was lost in 545 of 1,500 tries. So the "instant" in NOTES.md is easy to hit with small
   runs. A `pack` that finishes earlier in an append is kept.
3. **Should a `chmod` during an append be kept?** Start `(sleep 1; echo 9:9) | peakpack pack --append
   -o run.pk` on a run of mode 644, and `chmod 600 run.pk` meanwhile. The append exits with 0, and
   the run is 644 again, so others can read it. NOTES.md says that an append fails if something else
   has "changed" the run, but may mean only its bytes.
4. **Should an append warn of other hard links?** They keep the old run, so the new scans are
   missing under that name.

### What was tried
- About 5,000 random runs, with numbers up to 2^63 - 1, equal masses, crossing tracks, companions,
  up to 100 series and extreme settings. Each came back, with the same bytes on one core and several.
  Each was also cut in two, and its first part packed by an earlier version in format 1, 2 or 3.
  Appending the rest always gave the bytes of packing it whole.
- `list` against a separate model of matching and retiring on 2,700 of those, and choosing scans
  against a plain filter. 15,000 damaged or cut copies were all refused by `unpack` and by an append,
  with no wrong scan and no changed file.
- Scans of 10 million peaks, 5 million empty scans, 200,000 series, and a million peaks of one mass.
  No command took over 6 s. A huge `--max-absence` is slow, as README.md says: 9 s to pack 8 MB.
- The rules on size, and that companions are learned at strengths from 10^4 to 10^13.
- Appends through links, to odd names and descriptors, with closed streams, killed by four signals,
  out of room, 200 at once, behind one that took 13 s, and to a run that was moved or replaced
  meanwhile. Repeated options, and piping a run into itself.
- Not tried: another user's permissions, a network disk, another kind of processor, or real data.

## 2027-01-09, of 3d30a2b, looking where the review above didn't
The code is the same, so that review's bug and questions still stand. One more small bug was found.
No packed peak or label came back wrong, and nothing panicked.

### Bug: `unpack` takes far more memory than README.md says, if the run packs very well
Scans on a fixed grid of masses, where most strengths are 0, are such a run.

    awk 'BEGIN { for (s = 0; s < 1000; s++) for (i = 0; i < 20000; i++)
      printf "%d:%d%s", 100000 + 10 * i, i % 500 ? 0 : 1000 + s, i < 19999 ? " " : "\n" }' |
      peakpack pack -o flat.pk
    peakpack unpack flat.pk -o flat.txt

- **Right answer:** about 20 MB at most. README.md gives 12 MB on four cores, and "about 250 bytes
  for each peak or track" of the largest scans, which here have 20,000 of each.
- **What it did:** it took 128 MB on four cores, against 8 MB on one, and was no quicker. `pack` took
  20 MB. A like run with 50,000 peaks a scan took 285 MB, or 385 MB into a slow pipe. The text was
  right.

### For the owner to decide
Both were seen, and neither README.md nor NOTES.md mentions them.

1. **Should `pack` refuse a text file that grows while it runs?** It reads only as many bytes as the
   file had when the command started, and exits with 0. One that shrinks is refused. This matters if
   the instrument is still writing, and the text is deleted afterward. With rest.txt holding
   `time=2 195:42`, start `pack rest.txt --append -o run.pk` behind another append. While it waits,
   add `00\ntime=3 195:5100\n`. The text is whole before its turn comes, yet the run gets a strength
   of 42 and no scan at time 3. A plain `pack` does the same, from a named or a redirected file. A
   file that's overwritten at the same length meanwhile also exits with 0.
2. **Should a failed append say when its scans were added anyway?** If the disk fails the last sync,
   that of the folder, the exit code is 2 and the message is just "the system reported an error".
   But the run already has the new scans, so trying again adds them twice. This was only seen with a
   made-up fault: `strace -e inject=fsync:error=EIO:when=3 peakpack pack rest.txt --append -o run.pk`.
   A plain `pack` or `unpack` has likewise replaced its output by then.

### What was tried
- 673 long runs, with 300 million peaks in all, long enough for the odds to be sampled. They had
  scans at the edges of blocks and strips, strengths that leap across 2^24 and up to 2^63 - 1, and
  up to 30 series. Each came back, with the same bytes every time. 529 were run with the AVX-512
  code, the AVX2 code, the code for processors with neither, and a `--dev` build, all on this one
  processor. The rest were run with `STET_CORES` at 1, 5, 16 and 256.
- 8,000 damaged copies of those, with flipped bits, zeroed, lost or doubled blocks, or another
  format's number, and texts with two bad lines. Each was refused with the same output and message
  on one core and several.
- About 1,450 failed system calls, one at a time, in `pack`, `unpack`, `list` and an append. The output
  file was always the whole old one or the whole new one, and exit code 0 always meant the new one.
- Read-only and write-only files and folders, a full output, closed streams, few descriptors, little
  address space, `..` after a link, a 255-byte name, and three plain `pack`s to one file at once.
- Input a scan at a time from a named pipe, a socket, a terminal and a non-blocking pipe, with a stop
  and a resume. No scan was held back. A byte-order mark and a CR LF split between reads.
- Series named like options, odd numbers and misspelled options, a line of 20 million peaks through a
  pipe, and 300,000 tiny scans after huge ones. Companions are still learned after 300 empty scans,
  though more slowly.
- Not tried: another user's files, a network disk, an ARM processor, or real data.
