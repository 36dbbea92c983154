#!/bin/sh
# Runs the built program, $PROGRAM, in an empty folder.
set -eu

mkdir photos
echo pixels > photos/a.jpg
echo '{"title": "Dawn", "category": "nature"}' > photos/a.jpg.json
"$PROGRAM" photos
