#!/bin/sh
# Runs the built watcher, $PROGRAM, on real file events and signals, with a large job's sheets.
set -eu

# Waits up to a minute for a file to have a row, whatever the widths of its columns.
await_row() {
  for _ in $(seq 600); do
    if [ -f "$1" ] && tr -s ' ' < "$1" | grep -qxF -- "$2"; then return; fi
    sleep 0.1
  done
  echo "expected '$2' in $1, but got: $(head "$1")"
  exit 1
}

expect_count() {
  count=$(grep -c -- "$2" "$1" || true)
  [ "$count" = "$3" ] || { echo "expected $3 of '$2' in $1, but got $count"; exit 1; }
}

pending=job/register/pending.txt
mkdir job
for number in $(seq 20000); do echo "sheet $number" > "job/S-$number.dwg"; done
head -c 200000000 /dev/zero > job/site.dwg
"$PROGRAM" issue job --first > out
expect_count out ' new$' 20001

"$PROGRAM" watch job 2> log &
watcher=$!
trap 'kill "$watcher" 2> /dev/null || true' EXIT
await_row $pending 'Nothing is pending for issue set 2.'

sed -i 's/sheet/SHEET/' job/S-1.dwg
mv job/S-2.dwg job/T-2.dwg
echo 'and a door' >> job/T-2.dwg
rm job/S-3.dwg
await_row $pending 'S-1.dwg A B revised'
await_row $pending 'T-2.dwg A B revised, renamed from S-2.dwg'
await_row $pending 'S-3.dwg A - deleted'

# An edit that keeps the size and the time is still noticed.
touch -r job/S-4.dwg stamp
echo 'SHEET 4' > job/S-4.dwg
touch -r stamp job/S-4.dwg
await_row $pending 'S-4.dwg A B revised'

# Two controllers declare a set at once, and only one is issued.
"$PROGRAM" issue job > first &
other=$!
"$PROGRAM" issue job > second
wait $other
expect_count job/register/transmittal-002.txt revised 3
[ ! -e job/register/transmittal-003.txt ]
await_row $pending 'Nothing is pending for issue set 3.'

# While the watcher is stopped, more changes are made than Linux queues by default.
kill -STOP $watcher
for sheet in job/S-*.dwg; do echo 'new title block' >> "$sheet"; done

# So this edit's events are lost, and it keeps the size and the time too.
touch -r job/T-2.dwg stamp
printf X | dd of=job/T-2.dwg conv=notrunc 2> /dev/null
touch -r stamp job/T-2.dwg
kill -CONT $watcher
await_row $pending 'S-9999.dwg A B revised'
await_row $pending 'T-2.dwg B C revised'
expect_count $pending revised 19999
if [ "$(cat /proc/sys/fs/inotify/max_queued_events)" -lt 39000 ]; then
  expect_count log 'renames may have been missed' 1
fi

kill -TERM $watcher
wait $watcher
expect_count log 'set issued' 1
expect_count log 'sheet left pending' 19999

# A rename that's made just before the terminal closes is still remembered.
mkdir small
echo plan > small/a.dwg
"$PROGRAM" issue small --first > out
"$PROGRAM" watch small 2> log &
watcher=$!
await_row small/register/pending.txt 'Nothing is pending for issue set 2.'
mv small/a.dwg small/c.dwg
echo 'and a door' >> small/c.dwg
kill -HUP $watcher
wait $watcher
expect_count log 'sheet left pending' 1
"$PROGRAM" status small > out
expect_count out 'revised, renamed from a.dwg' 1

# So are thousands, whose events take several reads, even if a huge file then uses up the last look.
mkdir batch
for number in $(seq 2000); do echo "sheet $number" > "batch/S-$number.dwg"; done
"$PROGRAM" issue batch --first > out
"$PROGRAM" watch batch 2> log &
watcher=$!
await_row batch/register/pending.txt 'Nothing is pending for issue set 2.'
truncate -s 100G batch/survey.e57  # It takes no room on the disk.
sleep 1
kill -STOP $watcher
for number in $(seq 2000); do
  mv "batch/S-$number.dwg" "batch/T-$number.dwg"
  echo 'new title block' >> "batch/T-$number.dwg"
done
kill -TERM $watcher
kill -CONT $watcher
wait $watcher
rm batch/survey.e57
"$PROGRAM" status batch > out
expect_count out 'revised, renamed from' 2000
expect_count log 'stopped before every sheet was read' 1

# Nor is one lost behind more changes than Linux queues, while the watcher reads a huge file.
"$PROGRAM" issue batch > out
"$PROGRAM" watch batch 2> log &
watcher=$!
await_row batch/register/pending.txt 'Nothing is pending for issue set 3.'
truncate -s 100G batch/survey.e57
sleep 1
for _ in $(seq 10); do
  for sheet in batch/T-*.dwg; do echo 'a note' >> "$sheet"; done
  sleep 0.2
done
mv batch/T-1.dwg batch/U-1.dwg
await_row batch/register/moves.json '{"after_set":2,"issued_names":{"U-1.dwg":"T-1.dwg"}}'
rm batch/survey.e57
"$PROGRAM" issue batch > out
expect_count out 'U-1.dwg .* revised, renamed from T-1.dwg' 1
kill -TERM $watcher
wait $watcher

# Nor is one missed while another sheet keeps being opened and closed, though the issue comes at once.
"$PROGRAM" issue small > out
echo section > small/b.dwg
"$PROGRAM" watch small 2> log &
watcher=$!
await_row small/register/pending.txt 'b.dwg - A new'
for _ in $(seq 20); do : >> small/b.dwg; sleep 0.1; done &
other=$!
mv small/c.dwg small/d.dwg
echo 'and a window' >> small/d.dwg
"$PROGRAM" issue small > out
wait $other
expect_count out 'revised, renamed from c.dwg' 1
kill -TERM $watcher
wait $watcher
