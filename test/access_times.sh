#!/bin/sh
# Files and folders keep their access times, including borrowed ones and those on the way down.
set -eu
umask 077

# With the usual `relatime`, listing a folder changes its access time, so this doesn't list them.
mkdir -p dig/t/sub dig/way/plans out
echo data > dig/t/sub/f
ln -s ../way/plans dig/t/plans
touch -d @978307200 dig/t/sub/f dig/t/sub dig/t dig/way/plans dig/way
"$PROGRAM" dig/t --archive dig --into out --note
cd out/t
[ "$(stat -c %X . sub sub/f _borrowed _borrowed/way _borrowed/way/plans | uniq)" = 978307200 ]
