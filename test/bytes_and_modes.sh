#!/bin/sh
# Bytes, odd names, modes and modified times carry over on a real disk, whatever the umask.
set -eu

mkdir -p dig/trench/layer out
head -c 3000000 /dev/urandom > dig/trench/layer/photo
echo odd > "dig/trench/$(printf 'caf\351\nx')"
chmod 2750 dig/trench/layer
chmod 666 dig/trench/layer/photo
touch -d '1969-07-20 20:17:40.123456789' dig/trench dig/trench/layer dig/trench/layer/photo

umask 077
"$PROGRAM" dig/trench --archive dig --into out
diff -r dig/trench out/trench
[ "$(ls -A out)" = trench ]

stamps() { (cd "$1" && stat -c '%n %a %y' . layer layer/photo); }
[ "$(stamps dig/trench)" = "$(stamps out/trench)" ]
