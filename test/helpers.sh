# The shell scripts source this. Each runs the built program, $PROGRAM, in an empty folder.
set -eu

here=$(dirname "$0")
examples=$here/../examples

# Runs a command that may fail, and leaves its exit code in $status and its messages in error.txt.
attempt() {
  status=0
  "$@" 2> error.txt || status=$?
}

# Takes an exit code, and the command that has to end with it.
expect_exit() {
  expected_status=$1
  shift
  attempt "$@"
  test "$status" = "$expected_status" && return
  echo "$* gave $status, not $expected_status: $(cat error.txt)" >&2
  exit 1
}
