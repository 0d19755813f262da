#!/bin/sh
# Runs the built program, $PROGRAM, with its Python half, on the README's example.
set -eu
examples=$(dirname "$0")/../examples

"$PROGRAM" "$examples/polder.geojson" "$examples/ride.gpx" > card.txt
diff "$examples/card.txt" card.txt

code=0
"$PROGRAM" "$examples/polder.geojson" missing.gpx 2> error.txt || code=$?
test "$code" = 2
grep -q 'missing.gpx: no such file or folder' error.txt
