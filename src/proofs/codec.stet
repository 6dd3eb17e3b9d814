// Rules that compare the packer with the unpacker. Nothing calls these functions.
part of codec

// If the two ends start a scan with the same tracks, and its matches reach the unpacker, then the
// unpacker accepts them, gets back every mass in order, and ends with the same tracks.
pub fn both_ends_agree(tracks: Tracks, scan: Columns) -> Bool {
  claim succeeds and result

  var packing = copy tracks, unpacking = copy tracks
  (matches, outcome) = link(edit packing, scan)
  (masses, same_outcome) = relink(edit unpacking, matches)
  proof permutation_sorted(masses, scan.masses, (a, b) => a < b)
  masses == scan.masses and unpacking == packing and same_outcome == outcome
}
