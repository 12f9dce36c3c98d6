#!/bin/sh
# Takes the built program, $PROGRAM, through a job on a real disk. It runs in an empty folder.
set -eu

# Checks that a file has a row, whatever the widths of its columns.
expect_row() {
  tr -s ' ' < "$1" | grep -qxF -- "$2" || { echo "expected '$2' in $1, but got: $(cat "$1")"; exit 1; }
}

mkdir job
echo plan > job/a.dwg
mkfifo job/pipe.dwg
ln -s a.dwg job/link.dwg
"$PROGRAM" status job > out 2> err
expect_row out 'a.dwg - A new'
[ "$(grep -c dwg out)" = 1 ]
[ "$(grep -c dwg err)" = 1 ]
grep -q 'link="link.dwg"' err

# A sheet that's open for writing holds up the issue.
exec 3>> job/a.dwg
if "$PROGRAM" issue job --first > out 2> err 3>&-; then echo "a half-saved sheet was issued"; exit 1; fi
grep -q 'a.dwg" is still being saved' err
exec 3>&-
"$PROGRAM" issue job --first > out
expect_row job/register/transmittal-001.txt 'a.dwg - A new'

# An edit counts even if it keeps the size and the time, and a new time alone doesn't.
touch -r job/a.dwg stamp
echo PLAN > job/a.dwg
touch -r stamp job/a.dwg
latin1=$(printf 'fa\347ade.dwg')
echo elevation > "job/$latin1"
"$PROGRAM" issue job > out
expect_row out 'a.dwg A B revised'
expect_row out 'fa\xe7ade.dwg - A new'
touch job/a.dwg "job/$latin1"
"$PROGRAM" issue job > out
expect_row out 'Nothing is pending for issue set 3.'

# A sheet that's being saved by way of ignored files isn't deleted.
mv job/a.dwg job/a.bak
(for line in $(seq 20); do echo "$line"; sleep 0.1; done > job/a.tmp; mv job/a.tmp job/a.dwg) &
"$PROGRAM" issue job > out
wait $!
expect_row out 'a.dwg B C revised'

# An ignored file that's merely open holds nothing up.
rm job/a.dwg
exec 3>> job/a.dwl
for command in status issue; do
  "$PROGRAM" $command job > out 3>&-
  expect_row out 'a.dwg C - deleted'
done
exec 3>&-
