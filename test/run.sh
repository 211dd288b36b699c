#!/bin/sh
# Runs the built program, $PROGRAM, on a real disk. It starts in an empty folder.
set -eu
export TZ=UTC
umask 022

# write PATH DATE MODE, with the contents on standard input
write() {
  mkdir -p "$(dirname "$1")"
  cat > "$1"
  chmod "$3" "$1"
  touch -d "$2" "$1"
}

# expect PATH 'DATE MODE'
expect() {
  found=$(stat -c '%y %a' "$1" | sed 's/\.000000000//; s/ +0000//')
  [ "$found" = "$2" ] || { echo "$1: expected $2, but found $found"; exit 1; }
}

states() { find "$@" -printf '%p %y %T@ %m\n' | sort; }
contents() { find "$@" -type f -exec sha256sum {} + | sort; }
scenes() { seq -f "$1 %g: ADA COUNTS THE TAKINGS" "$2" "$3"; }

not_utf8=$(printf 'caf\351\n\033[31m')
scenes PILOT 100 300 | write old/ep1/pilot.fountain '2023-05-02 09:14:55.123456789' 444
scenes FINALE 1000 1200 | write old/finale.fountain '2024-01-20 18:00:00' 640
echo 'CALL SHEET' | write old/ep1/form '2023-06-01 08:00:00' 664
echo 'CALL SHEET' | write old/ep2/form '2023-09-01 08:00:00' 600
echo 'Ọ̀rẹ́ mi' | write "old/$not_utf8" '2022-02-02 02:02:02' 644
echo '#!/bin/sh' | write old/export.sh '2021-01-01 12:00:00' 4755
echo 'Ada runs a buka.' | write old/bible '2020-03-03 10:00:00' 644
mkdir old/ep1/stills
chmod 2775 old/ep1
chmod 1770 old/ep1/stills
chmod 700 old/ep2
touch -d '2023-10-01 08:00:00.123456789' old/ep1 old/ep1/stills old/ep2

# One careless copy is a backup, and a later one is the move. cp itself keeps sticky bits.
cp -r --no-preserve=all old usb
chmod -R -t usb
find usb -exec touch -d '2025-07-01 11:00:00' {} +
cp -r --no-preserve=all old new
chmod -R -t new
echo 'A goat testifies.' > new/idea
find new -exec touch -d '2026-03-14 15:00:00' {} +

# Life goes on.
mv new/ep1 new/pilot
mv new/finale.fountain new/ep13.fountain
echo 'FADE OUT.' >> new/ep13.fountain
touch -d '2026-03-14 17:30:00' new/ep13.fountain new/bible
mkfifo new/pipe
echo '#!/bin/sh' | write outside '2026-03-14 15:00:00' 644
ln -s ../outside new/link

states new > moved.states
states old usb outside > others.states
contents new old usb > all.contents

"$PROGRAM" plan new usb old > plan.out
states new | diff moved.states -

"$PROGRAM" apply --record undo.json new usb old > apply.out
grep -q 'passed over the copy date 2025-07-01 11:00:00 of usb/ep1/pilot.fountain' apply.out
if grep -q "$(printf '\033')" apply.out; then echo 'a name reached the terminal raw'; exit 1; fi
expect new/pilot/pilot.fountain '2023-05-02 09:14:55.123456789 444'
expect new/pilot/form '2023-06-01 08:00:00 664'
expect new/ep2/form '2023-09-01 08:00:00 600'
expect "new/$not_utf8" '2022-02-02 02:02:02 644'
expect new/export.sh '2021-01-01 12:00:00 755'
expect new/ep13.fountain '2026-03-14 17:30:00 640'
expect new/bible '2026-03-14 17:30:00 644'
expect new/idea '2026-03-14 15:00:00 644'
expect new/pilot '2023-10-01 08:00:00.123456789 2775'
expect new/pilot/stills '2023-10-01 08:00:00.123456789 1770'
expect new/ep2 '2023-10-01 08:00:00.123456789 700'
states new > repaired.states
states old usb outside | diff others.states -
contents new old usb | diff all.contents -

"$PROGRAM" undo new --record undo.json > undo.out
states new | diff moved.states -
contents new old usb | diff all.contents -

# Some parts and then the whole end as that one run did.
"$PROGRAM" apply new usb old --record parts.json --only ./ep2/ --only "$not_utf8" > part.out
expect "new/$not_utf8" '2022-02-02 02:02:02 644'
expect new/ep2 '2023-10-01 08:00:00.123456789 700'
expect new/pilot/form '2026-03-14 15:00:00 644'
"$PROGRAM" apply new usb old --record parts.json --only pilot/form > part.out
expect new/pilot/form '2023-06-01 08:00:00 664'
"$PROGRAM" apply new usb old --record parts.json > apply.out
states new | diff repaired.states -
"$PROGRAM" undo new --record parts.json > undo.out

for path in pipe link ../outside "$PWD/new/bible"; do
  status=0
  "$PROGRAM" apply new old --record refused.json --only ep2 --only "$path" 2> refused.out || status=$?
  [ "$status" = 2 ] && [ ! -e refused.json ] || { echo "--only $path wasn't refused"; exit 1; }
  grep -qF "$path" refused.out
done
states new | diff moved.states -

# A record that would never end is refused, and not read.
for command in 'plan new old' 'apply new old' 'undo new'; do
  status=0
  mkfifo endless
  timeout 20 "$PROGRAM" $command --record endless 2> refused.out || status=$?
  [ "$status" = 2 ] || { echo "$command with a pipe for a record: exit code $status"; exit 1; }
  rm endless
done

# Undo waits for a snapshot's hard links to go, but not for a second name in the folder.
"$PROGRAM" apply new usb old --record links.json > apply.out
cp -al new/ep2 snap
ln new/pilot/form new/current
status=0
"$PROGRAM" undo new --record links.json > undo.out 2> undo.err || status=$?
[ "$status" = 1 ] || { echo "undo with a snapshot: exit code $status"; exit 1; }
grep -qxF 'dates-back: new/ep2/form: it has another name outside the folder' undo.err
expect snap/form '2023-09-01 08:00:00 600'
expect new/current '2026-03-14 15:00:00 644'
rm -r snap
"$PROGRAM" undo new --record links.json > undo.out
expect new/ep2/form '2026-03-14 15:00:00 644'

# A right that's taken away after a repair stays away.
"$PROGRAM" apply new usb old --record taken.json --only pilot > apply.out
chmod 00755 new/pilot
"$PROGRAM" apply new usb old --record taken.json --moved-mode 644 > apply.out
grep -q 'mode kept: 755 looks deliberate' apply.out
expect new/pilot '2023-10-01 08:00:00.123456789 755'
