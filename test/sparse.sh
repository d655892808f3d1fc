#!/bin/sh
# Holes carry over, wherever they are, and a file that has none gets none.
set -eu

mkdir -p dig/trench out
cd dig/trench
put() { head -c "$3" /dev/urandom | dd of="$1" bs=64K seek="$2" oflag=seek_bytes conv=notrunc status=none; }

truncate -s 1G scan
put scan 0 100
put scan 1048570 12          # across two of the copier's chunks
put scan 500000000 3000000
put hole-first 5000000 1
put one-small-hole 0 4096
put one-small-hole 8192 1
truncate -s 10000001 all-hole
head -c 100000 /dev/zero > written-zeros
sync ./*
cd ../..

"$PROGRAM" dig/trench --archive dig --into out
for name in scan hole-first one-small-hole all-hole written-zeros; do
  cmp "dig/trench/$name" "out/trench/$name"
done

python3 - <<'PYTHON'
import os

def data_spans(path):
    fd, spans, at = os.open(path, os.O_RDONLY), [], 0
    while True:
        try:
            start = os.lseek(fd, at, os.SEEK_DATA)
        except OSError:
            return spans
        at = os.lseek(fd, start, os.SEEK_HOLE)
        spans.append((start, at))

for name in os.listdir("dig/trench"):
    original, copy = data_spans(f"dig/trench/{name}"), data_spans(f"out/trench/{name}")
    assert original == copy, (name, original, copy)
PYTHON
