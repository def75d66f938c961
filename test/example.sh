#!/bin/sh
# Rehearses the example night with the built program, $PROGRAM.
set -e
example=$(dirname "$0")/../example

"$PROGRAM" rehearse "$example/observatory.json" "$example/night.jsonl" > out
diff "$example/night.txt" out
