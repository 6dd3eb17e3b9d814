# Notes

## Open questions about the spec
- **What does a run look like?** The spec names no file format. It's text here, with a scan on each
  line and each peak written as `mass:strength`.
- **How wide is the tolerance, and how long is too long?** The spec gives no numbers, and they depend
  on the instrument. Both are options of `pack`, and are stored in the packed run.
- **Who gets a track that two peaks want?** Peaks choose in the order of the scan, so the lighter one
  gets it, even if the heavier one is nearer. A peak halfway between two tracks takes the lighter.

## Rules that must always hold
1. Every peak comes back with its own mass and strength, in its own place in its own scan, however
   faint it is.
2. A peak continues at most one track, and no track is continued by two peaks of one scan.
3. A peak takes the nearest free track within tolerance, and is a stray only if there's none.
4. A track that has been absent too long is retired, after the same scan in `pack` and in `unpack`.
5. A scan is matched in one merging pass, and can be unpacked before any later scan has arrived.
6. A packed run that's damaged or cut short is refused, and never gives a wrong scan.
7. A command that fails never spoils a file that was already there.
