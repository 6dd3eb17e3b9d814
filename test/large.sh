#!/bin/sh
# Sends large runs through the built program.
. "$(dirname "$0")/helpers.sh"

# Packs run.txt with the given options, checks that it comes back on all cores and on one, that it
# took at most $1 bytes, and that appending its second half to its first gives the same run.
expect_round_trip() {
  max_bytes=$1
  shift
  timeout 300 "$PROGRAM" pack run.txt -o run.pk "$@"
  timeout 300 "$PROGRAM" unpack run.pk | cmp - run.txt
  STET_CORES=1 "$PROGRAM" pack run.txt "$@" | cmp - run.pk
  STET_CORES=1 "$PROGRAM" unpack run.pk | cmp - run.txt
  size=$(wc -c < run.pk)
  test "$size" -le "$max_bytes" || { echo "packed to $size bytes, not $max_bytes"; exit 1; }

  half=$(($(wc -l < run.txt) / 2))
  head -n "$half" run.txt | "$PROGRAM" pack -o joined.pk "$@"
  tail -n "+$((half + 1))" run.txt | timeout 300 "$PROGRAM" pack --append -o joined.pk
  cmp joined.pk run.pk
}

# A whole sample, with 1.7 million peaks.
python3 "$here/make_run.py" 3000 200 100 > run.txt
expect_round_trip 2900000

# A matcher or a search for leaders that wasn't one pass would take hours on these scans of a million
# peaks. In the second run, every track is within tolerance of every peak.
awk 'BEGIN {
  for (scan = 0; scan < 4; scan++)
    for (i = 0; i < 1000000; i++)
      printf "%d:%d%s", 10 * i + scan, (i * i + scan) % 1000, i < 999999 ? " " : "\n"
}' > run.txt
expect_round_trip 4000000
expect_round_trip 4000000 --tolerance 9223372036854775807 --max-absence 9223372036854775807

# A large run that fails late, after some of it has been synced, leaves the old file and no other.
mkdir kept
echo old > kept/out
head -c "$(($(wc -c < run.pk) - 9))" run.pk > cut.pk
echo x >> run.txt
for command in "unpack cut.pk" "pack run.txt"; do
  expect_exit 1 "$PROGRAM" $command -o kept/out
  test "$(cat kept/out) $(ls -A kept)" = "old out"
done
