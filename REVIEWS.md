# Reviews

## 2027-01-09, of 02d9e85, which has `pack --append`
One small bug was found. No peak or label came back wrong, and nothing panicked.

### Bug: an empty text with a byte-order mark adds a scan that never was
Some Windows programs save an empty UTF-8 file as just those three bytes.

    printf 'time=1 195:4200\n' | peakpack pack -o run.pk
    printf '\357\273\277' > rest.txt
    peakpack pack rest.txt --append -o run.pk
    peakpack list run.pk

- **Right answer:** `scans=1 peaks=1 strays=1 from=1 to=1`, with run.pk untouched. NOTES.md treats
  the mark as spelling, and without it this text is empty. The ticket says "Text with no scans adds
  nothing".
- **What it did:** it exited with 0 and listed `scans=2`, and `unpack` now ends with an empty line.
  The same append turned a copy of examples/format1.pk into format 3. Plain `pack` also gives
  one scan, on one core or four, where an empty file gives none.

### For the owner to decide
Each was seen. NOTES.md names the first, second and fourth, so they aren't counted as bugs.

1. **Should a last line with no line ending be refused, or warned of?** It matters more now, since
   appending is for an instrument that stops partway. Packing `time=1 195:4200 990581:86`, cut from
   `990581:8680`, stores a strength of 86 with exit code 0, and later appends bury that in the run.
   If the second file resumes in mid-line, as `80 990600:5`, it's refused, though joining the two
   texts by hand would have worked.
2. **Should a plain `pack` wait its turn with appends?** With `pack b.txt --append -o run.pk` and
   `pack new.txt -o run.pk` started together, on one-line texts, the plain `pack` exited with 0 and
   its run was lost in 545 of 1,500 tries. So the "instant" in NOTES.md is easy to hit with small
   runs. A `pack` that finishes earlier in an append is kept.
3. **Should a `chmod` during an append be kept?** Start `(sleep 1; echo 9:9) | peakpack pack --append
   -o run.pk` on a run of mode 644, and `chmod 600 run.pk` meanwhile. The append exits with 0, and
   the run is 644 again, so others can read it. NOTES.md says that an append fails if something else
   has "changed" the run, but may mean only its bytes.
4. **Should an append warn of other hard links?** They keep the old run, so the new scans are
   missing under that name.

### What was tried
- About 5,000 random runs, with numbers up to 2^63 - 1, equal masses, crossing tracks, companions,
  up to 100 series and extreme settings. Each came back, with the same bytes on one core and several.
  Each was also cut in two, and its first part packed by an earlier version in format 1, 2 or 3.
  Appending the rest always gave the bytes of packing it whole.
- `list` against a separate model of matching and retiring on 2,700 of those, and choosing scans
  against a plain filter. 15,000 damaged or cut copies were all refused by `unpack` and by an append,
  with no wrong scan and no changed file.
- Scans of 10 million peaks, 5 million empty scans, 200,000 series, and a million peaks of one mass.
  No command took over 6 s. A huge `--max-absence` is slow, as README.md says: 9 s to pack 8 MB.
- The rules on size, and that companions are learned at strengths from 10^4 to 10^13.
- Appends through links, to odd names and descriptors, with closed streams, killed by four signals,
  out of room, 200 at once, behind one that took 13 s, and to a run that was moved or replaced
  meanwhile. Repeated options, and piping a run into itself.
- Not tried: another user's permissions, a network disk, another kind of processor, or real data.
