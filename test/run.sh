#!/bin/sh
# Runs the built program, $PROGRAM, on a real disk. It starts in an empty folder.
set -eu

mkdir old
echo 'INT. LAGOS DANFO - DAY' > old/pilot.fountain
echo 'EXT. BALOGUN MARKET - NIGHT' > old/finale.fountain
touch -d '2023-05-02 09:14:55' old/pilot.fountain
touch -d '2024-01-20 18:00:00' old/finale.fountain
cp -r old new
"$PROGRAM" plan new old | grep -q -- '-> 2023-05-02 09:14:55'
