#!/bin/sh
# Runs the built program, $PROGRAM, on a real disk. It starts in an empty folder.
set -eu

mkdir old
echo 'INT. LAGOS DANFO - DAY' > old/pilot.fountain
cp -r old new
"$PROGRAM" plan new old | grep -q 'pilot.fountain: in a backup'
