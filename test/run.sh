#!/bin/sh
# Runs the built program, $PROGRAM, in an empty folder.
set -e

echo 'source s(a) target t(a) rule r: s(x) -> t(x)' > copy.map
"$PROGRAM" check copy.map | grep -q 'rule r'
