#!/bin/sh
# The built program, with its vector code, has to agree with the tests on every bit of the format.
. "$(dirname "$0")/helpers.sh"

"$PROGRAM" pack "$examples/run.txt" | cmp - "$examples/run.pk"
for packed in run.pk format1.pk format2.pk; do
  "$PROGRAM" unpack "$examples/$packed" | cmp - "$examples/run.txt"
done

# A run also comes back through the standard streams.
printf '100:50 200:7000\n\n101:60 200:7100\n' > run.txt
"$PROGRAM" pack < run.txt | "$PROGRAM" unpack | cmp - run.txt
