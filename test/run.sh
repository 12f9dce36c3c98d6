#!/bin/sh
# Takes the built program, $PROGRAM, through a job on a real disk. It runs in an empty folder.
set -eu

# Checks that a file has a row, whatever the widths of its columns.
expect_row() {
  tr -s ' ' < "$1" | grep -qxF -- "$2" || { echo "expected '$2' in $1, but got: $(cat "$1")"; exit 1; }
}

mkdir job
echo plan > job/a.dwg
mkfifo job/pipe.dwg
ln -s a.dwg job/link.dwg
"$PROGRAM" status job > out
expect_row out 'a.dwg - A new'
[ "$(grep -c dwg out)" = 1 ]
