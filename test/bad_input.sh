#!/bin/sh
# How a command ends on bad input, in the cases that test/outputs.py leaves out.
. "$(dirname "$0")/helpers.sh"

# A bad line ends the command at once, though another core is waiting for more input.
mkfifo sent
timeout 60 "$PROGRAM" pack -o bad.pk < sent 2> error.txt &
exec 3> sent
echo "2:1 1:1" >&3
expect_exit 1 wait $!
exec 3>&-
test ! -e bad.pk

# The 53 scans before a cut reach a descriptor that's open on a plain file. The second time, that
# file isn't empty, and so is refused.
head -c 3053 "$examples/run.pk" > cut.pk
head -n 53 "$examples/run.txt" > salvaged.txt
for code in 1 2; do
  expect_exit $code "$PROGRAM" unpack cut.pk -o /dev/fd/3 3>> opened.txt
  cmp opened.txt salvaged.txt
done

# They also reach standard error, when that's a plain file.
expect_exit 1 "$PROGRAM" unpack cut.pk -o /dev/stderr
head -n 53 error.txt | cmp - salvaged.txt
