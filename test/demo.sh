#!/bin/sh
# Plays the demo against the built program, over real sockets, and compares the whole book.
set -e
here=$(dirname "$0")
python3 -B "$here/../demo/play.py" "$PROGRAM" > out
grep -q 'The returns differ on the adoption of 陳永寧' out
sed '1,/^----- edition.txt/d' out | diff "$here/../demo/edition.txt" -
