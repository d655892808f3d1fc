#!/bin/sh
# Holds what only a real disk can show: a pipe, a name that isn't UTF-8, and a PATH that passes
# through /proc or has more hops than the kernel follows.
set -eu

mkdir -p dig/t dig/chain out
odd=$(printf 'caf\351')
for name in "$odd" far kept near; do echo data > "dig/t/$name"; done
mkfifo dig/t/pipe
ln dig/t/pipe dig/t/same-pipe
ln -s pipe dig/t/to-pipe
for hop in $(seq 0 99); do ln -s $((hop + 1)) "dig/chain/$hop"; done
ln -s ../t/far dig/chain/100

"$PROGRAM" dig/t --archive dig --into out --hold dig/t/to-pipe --hold "dig/t/$odd" \
  --hold dig/chain/0 --hold /proc/self/cwd/dig/t/near > report
diff - report <<'END'
held      t/caf\xe9
held      t/far
held      t/near
held      t/pipe
held      t/same-pipe = t/pipe
held      t/to-pipe -> pipe
Made out/t: 1 file (5 bytes), 6 held back.
END
[ "$(ls -A out/t)" = kept ]
