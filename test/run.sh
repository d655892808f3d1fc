#!/bin/sh
# Runs the built program, $PROGRAM, on a real disk. It starts in an empty folder.
set -eu

mkdir -p dig/trench/layer out
head -c 3000000 /dev/urandom > dig/trench/layer/photo
echo odd > "dig/trench/$(printf 'caf\351\nx')"

"$PROGRAM" dig/trench --archive dig --into out
diff -r dig/trench out/trench
[ "$(ls -A out)" = trench ]
