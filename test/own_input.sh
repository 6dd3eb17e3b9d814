#!/bin/sh
# However a command's input and output are given, it refuses to write to the file that it reads, and
# it works when they're different files.
. "$(dirname "$0")/helpers.sh"

ln -s in in.link
ln -s out out.link
faults=0

# Runs the command on the file `in`, with the file $1 as its output, and prints its exit code.
run_into() {
  cat "$given" > in
  : > out
  ln -f in in.hard
  ln -f out out.hard
  attempt eval "\"\$PROGRAM\" $command $input $(echo "$output" | sed "s/FILE/$1/")"
  echo "$status"
}

fault() {
  echo "$command $input $output: $1"
  faults=$((faults + 1))
}

for command in pack unpack; do
  given=$examples/run.txt
  expected=$examples/run.pk
  if [ $command = unpack ]; then
    given=$examples/run.pk
    expected=$examples/run.txt
  fi

  for input in in in.link in.hard "< in" "- < in" "<> in" "/dev/stdin < in"; do
    for output in ">> FILE" "1<> FILE" "-o - >> FILE" "-o /dev/stdout >> FILE" \
      "-o FILE" "-o ./FILE.link" "-o FILE.hard"; do
      test "$(run_into in)" = 2 && cmp -s in "$given" && cmp -s in.hard "$given" ||
        fault "it wrote to its input"
      test "$(run_into out)" = 0 && { cmp -s out "$expected" || cmp -s out.hard "$expected"; } ||
        fault "it didn't write to another file"
    done
  done
done

# What's written to a terminal or a socket isn't read back, so one can be both input and output.
python3 - "$examples" <<'END'
import os, pathlib, socket, subprocess, sys

examples = pathlib.Path(sys.argv[1])
ours, theirs = socket.socketpair()
ours.sendall((examples / "run.pk").read_bytes())
ours.shutdown(socket.SHUT_WR)
command = subprocess.Popen([os.environ["PROGRAM"], "unpack"], stdin=theirs, stdout=theirs)
theirs.close()
assert ours.makefile("rb").read() == (examples / "run.txt").read_bytes() and command.wait() == 0
END
"$PROGRAM" pack < /dev/null > /dev/null

test "$faults" = 0
