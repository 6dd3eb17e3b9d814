# peakpack

Packs a run of mass spectra without loss. It links peaks across scans into tracks, forecasts each
track's next strength, and learns companion peaks, such as isotopes, that sit a fixed distance away
at a steady ratio. Stray peaks are coded as gaps and sizes. Both directions work a scan at a time,
with each stage of the work on a different few scans, on up to four cores.

## Running it

    stet build -o peakpack
    ./peakpack pack examples/run.txt -o /tmp/run.pk
    ./peakpack unpack /tmp/run.pk | cmp - examples/run.txt
    printf '195:4200 196:410\n\n195:5100\n' | ./peakpack pack --tolerance 0 | ./peakpack unpack

A run is text with a scan on each line. A peak is `mass:strength`, both whole numbers from 0 to
2^63 - 1, and a scan lists its peaks lightest first. An empty line is a scan with no peaks. With no
file, or `-`, a command reads standard input, and with no `-o` it writes to standard output.

| Option of `pack` | Default | Meaning |
|-|-|-|
| `--tolerance N` | 3 | How far a peak's mass may be from its track's. Set it a little above the masses' jitter, and **to 0 if masses are in whole daltons** |
| `--max-absence N` | 3 | How many scans in a row a track may miss before it's retired |

They change only the size and the speed, and `unpack` finds them in the packed run. The exit code is
1 for bad or damaged input, and 2 for a wrong command line or a file that can't be read or written.

## Size and speed

These are for a made-up sample of 5,000 scans and 5.8 million peaks, which
`python3 test/make_run.py 5000 400 200` prints. No real instrument's data has been tried.

| Text | gzip -9 | xz -9 | Gaps and sizes alone | peakpack |
|-|-|-|-|-|
| 68.3 MB | 28.4 MB | 19.5 MB | 18.2 MB | 9.4 MB, or 13 bits a peak |

These are for a run of 30,000 similar scans, with 37 million peaks in 441 MB of text, from file to file
on a machine with AVX-512. They include syncing the output.

| | `pack` | `unpack` |
|-|-|-|
| Four cores | 0.6 s, in 15 MB | 0.8 s, in 12 MB |
| One core, as with `STET_CORES=1` | 1.8 s, in 4 MB | 1.8 s, in 4 MB |

The packed bytes are the same on any number of cores. Memory grows with the size of the largest
scans, by about 250 bytes for each peak or track. Each scan also costs about a microsecond and at
least 7 bytes, however few peaks it has.

`pack` writes format 2. Runs in format 1, which earlier versions wrote, still unpack, on one core
and at their old speed of about 8 s for that run. Earlier versions can't read format 2.

## What's proved

- Only scans that are in order of mass get past the parser to the packer.
- A strength that's far from its guess can be recovered from the guess and the guess's error,
  however bad the guess.

The rest is proved of the plain code that unpacks format 1. The fast code of format 2 is only tested
to make the same choices, on crowded, extreme and generated scans.

- The plain matcher gives each peak at most one track, and no track to two peaks.
- Given peaks and tracks in order of mass, each peak takes the nearest free track within tolerance,
  and is a stray only if there's none. That the tracks stay in order is only tested.
- At the end of a scan, no track is kept that has been absent too long, provided that the tracks
  which its peaks took were marked as seen. That marking is only tested. An absent track that has
  had two peaks is never retired early.
- Any mass or strength can be recovered from its guess and the guess's error.

## What's only tested or checked

- That every peak comes back is tested on generated, crowded, extreme and large runs. It's also
  checked on every unpack: a scan is written only if it matches a CRC-32 of the peaks that were
  packed.
- That both ends have the same tracks after every scan, and so retire the same ones, is tested.
- The vector code that reads and writes lines is tested against plain code, and several cores
  against one.
- The one pass, unpacking scan by scan, the learning of companions, refusing damaged runs without a
  crash, and leaving an old output file whole when a command fails or is killed are all tested.

The layout of a packed run is at the top of src/archive.stet, and that of a scan in src/codec.stet.
src/pipeline.stet spreads the work over the cores, and src/format1 has the old codec.
