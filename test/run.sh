#!/bin/sh
# Tries the built program, $PROGRAM, in an empty folder.
set -eu

test "$(echo ' 1:2  3:4' | "$PROGRAM")" = '1:2 3:4'
