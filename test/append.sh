#!/bin/sh
# Appends on a real disk, with links, modes, streams and other commands at the same time.
. "$(dirname "$0")/helpers.sh"

append_more() {
  timeout 60 "$PROGRAM" pack more.txt --append "$@"
}

echo 1:1 | "$PROGRAM" pack -o run.pk
echo 2:2 > more.txt

# A link stays a link, and the run keeps its mode.
ln -s run.pk link.pk
chmod 640 run.pk
expect_exit 0 append_more -o link.pk
test -L link.pk
test -n "$(find run.pk -perm 640)"
test "$("$PROGRAM" unpack run.pk | xargs)" = "1:1 2:2"

# Nothing but a plain file will do, and a stream isn't one even if it leads to a run.
cp run.pk before.pk
mkfifo fifo
ln -s missing.pk broken.pk
for out in fifo broken.pk /dev/null; do expect_exit 2 append_more -o $out; done
expect_exit 2 append_more -o /dev/stdout >> run.pk
expect_exit 2 append_more -o /dev/fd/3 3<> run.pk
test ! -e missing.pk
cmp run.pk before.pk

# A run can be given its own scans again through a pipe.
"$PROGRAM" unpack run.pk | timeout 60 "$PROGRAM" pack --append -o run.pk
test "$("$PROGRAM" unpack run.pk | xargs)" = "1:1 2:2 1:1 2:2"

# Many appends at once, by either name, are all kept, and each one's scans stay together.
"$PROGRAM" pack -o run.pk < /dev/null
jobs=
for n in $(seq 10); do
  for name in run link; do
    printf 'series=%s\n' $name$n $name$n | timeout 120 "$PROGRAM" pack --append -o $name.pk &
    jobs="$jobs $!"
  done
done
for job in $jobs; do wait "$job"; done
"$PROGRAM" unpack run.pk > all.txt
test "$(wc -l < all.txt)" -eq 40
test "$(uniq -d all.txt | sort -u | wc -l)" -eq 20

# An append never undoes a plain pack that starts with it, by either name, from a file or a pipe.
echo 9:9 > new.txt
for try in $(seq 25); do
  for plain in "new.txt -o run.pk" "new.txt -o link.pk" "-o run.pk" "-o link.pk"; do
    echo 1:1 | "$PROGRAM" pack -o run.pk
    append_more -o run.pk 2> error.txt &
    echo 9:9 | timeout 60 "$PROGRAM" pack $plain
    wait $! || test $? = 2
    found=$("$PROGRAM" unpack run.pk | xargs)
    test "$found" = 9:9 || test "$found" = "9:9 2:2" || { echo "try $try left $found" >&2; exit 1; }
  done
done
