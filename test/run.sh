#!/bin/sh
# Runs the built program, $PROGRAM, on a real disk. It starts in an empty folder.
set -eu

mkdir -p dig/trench/layer out
head -c 3000000 /dev/urandom > dig/trench/layer/photo
echo odd > "dig/trench/$(printf 'caf\351\nx')"
chmod 2750 dig/trench/layer
chmod 666 dig/trench/layer/photo
touch -d '1969-07-20 20:17:40.123456789' dig/trench dig/trench/layer dig/trench/layer/photo

umask 077
"$PROGRAM" dig/trench --archive dig --into out
diff -r dig/trench out/trench
[ "$(ls -A out)" = trench ]

stamps() { (cd "$1" && stat -c '%n %a %y' . layer layer/photo); }
[ "$(stamps dig/trench)" = "$(stamps out/trench)" ]

# With the usual `relatime`, listing a folder changes its access time, so this doesn't list them.
mkdir -p dig/t/sub dig/way/plans
echo data > dig/t/sub/f
ln -s ../way/plans dig/t/plans
touch -d @978307200 dig/t/sub/f dig/t/sub dig/t dig/way/plans dig/way
"$PROGRAM" dig/t --archive dig --into out --note
cd out/t
[ "$(stat -c %X . sub sub/f _borrowed _borrowed/way _borrowed/way/plans | uniq)" = 978307200 ]
