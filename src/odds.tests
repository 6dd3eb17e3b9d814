// This limit is part of format 2, and a small change to it wouldn't show in test/pinned.stet's
// runs.
test "counts are halved just above 131,072" {
  (count, kept) = each((131_072, 131_072), (131_073, 65_536))
  var odds = Odds()
  odds.count_all(List.filled(count, u32(0)))
  odds.review(count, (_, _) => {})
  expect odds.settled[0] == kept
}
