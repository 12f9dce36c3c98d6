#!/bin/sh
# Has the built program, $PROGRAM, take over a large job on a real disk, with --at for every sheet.
set -eu

mkdir job
for number in $(seq 20000); do echo "sheet $number" > "job/S-$number.dwg"; done
latin1=$(printf 'fa\347ade.dwg')
echo elevation > "job/$latin1"
all=$(seq -f '--at S-%g.dwg=AZ' 20000)

# The options may come before FOLDER, which is still the folder that the program may use.
"$PROGRAM" status $all --at "$latin1=D" job > listed
"$PROGRAM" issue $all --at "$latin1=D" --first job > out
[ "$(tail -n +3 listed)" = "$(tail -n +4 out)" ]
[ "$(grep -c ' -  *AZ  *new$' out)" = 20000 ]
[ "$("$PROGRAM" get job "$latin1" D)" = elevation ]

# The latest set now has every name.
if "$PROGRAM" issue job $all > out 2> err; then echo "a sheet came in twice"; exit 1; fi
[ ! -s out ]
[ "$(grep -o 'the latest set has that name' err | wc -l)" = 20000 ]

echo 'and a door' >> job/S-1.dwg
"$PROGRAM" issue job > out
tr -s ' ' < out | grep -qx 'S-1.dwg AZ BA revised'
