#!/bin/sh
# Tries the built program, $PROGRAM, with real pipes. It runs in an empty folder.
set -eu

printf '100:50 200:7000\n\n101:60 200:7100\n' > run.txt
"$PROGRAM" pack < run.txt | "$PROGRAM" unpack | cmp - run.txt

# The built program, with its vector code, has to agree with the tests on every bit of the format.
examples=$(dirname "$0")/../examples
"$PROGRAM" pack "$examples/run.txt" | cmp - "$examples/run.pk"
"$PROGRAM" unpack "$examples/run.pk" | cmp - "$examples/run.txt"
"$PROGRAM" unpack "$examples/format1.pk" | cmp - "$examples/run.txt"
"$PROGRAM" unpack "$examples/format2.pk" | cmp - "$examples/run.txt"

# Each scan has to come out of the far end before the next is sent, whichever core has it. If one
# doesn't, the timeout ends the wait.
mkfifo sent received
cat run.txt run.txt run.txt run.txt > longer.txt
for cores in 1 2 4; do
  STET_CORES=$cores timeout 60 "$PROGRAM" pack < sent |
    STET_CORES=$cores timeout 60 "$PROGRAM" unpack > received &
  exec 3> sent 4< received
  while read -r scan; do
    echo "$scan" >&3
    read -r answer <&4
    test "$answer" = "$scan"
  done < longer.txt
  exec 3>&-
  wait $!
  exec 4<&-
done

# A bad line ends the command at once, though another core is waiting for more input.
timeout 60 "$PROGRAM" pack -o bad.pk < sent 2> error.txt &
exec 3> sent
echo "2:1 1:1" >&3
status=0
wait $! || status=$?
exec 3>&-
test "$status" = 1
test ! -e bad.pk

# A packed run isn't spoiled by sending its own text to the end of it.
cp "$examples/run.pk" own.pk
status=0
"$PROGRAM" unpack own.pk >> own.pk 2> error.txt || status=$?
cmp own.pk "$examples/run.pk"
test "$status" = 2

# The 53 scans before a cut reach a pipe that's named with -o.
head -c 3053 "$examples/run.pk" > cut.pk
cat received > salvaged.txt &
status=0
"$PROGRAM" unpack cut.pk -o received 2> error.txt || status=$?
wait $!
test "$status" = 1
head -n 53 "$examples/run.txt" | cmp - salvaged.txt

# So they do a descriptor that's open on a plain file. One whose file isn't empty is refused.
for expected_status in 1 2; do
  status=0
  "$PROGRAM" unpack cut.pk -o /dev/fd/3 3>> opened.txt 2> error.txt || status=$?
  test "$status" = "$expected_status"
  cmp opened.txt salvaged.txt
done
"$PROGRAM" unpack cut.pk -o /dev/stderr 2> error.txt || test $? = 1
head -n 53 error.txt | cmp - salvaged.txt
