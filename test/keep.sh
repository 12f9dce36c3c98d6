#!/bin/sh
# Has the built program, $PROGRAM, keep a large job on a real disk, and hand it back.
set -eu

mkdir job
for number in $(seq 20000); do echo "sheet $number" > "job/S-$number.dwg"; done
head -c 200000000 /dev/urandom > job/site.dwg
latin1=$(printf 'fa\347ade.dwg')
longest=$(printf '%0251d.dwg' 0)
for name in "$latin1" "$longest" '-1 basement.dwg'; do echo "$name" > "job/$name"; done
cp -R job issued

# A copy that can't be made uses no set number, and leaves no part of itself.
if (trap '' XFSZ; ulimit -f 100000; "$PROGRAM" issue job --first > out 2> err); then
  echo "a set was made without a copy"
  exit 1
fi
[ ! -s out ]
[ -z "$(find job/register -type f)" ]
"$PROGRAM" issue job --first > first
mv job/register/transmittal-001.txt filed.txt

# A renamed sheet isn't stored again, and a save in place leaves the copy alone.
mv job/site.dwg job/yard.dwg
echo 'and a door' >> job/S-1.dwg
rm job/S-2.dwg
"$PROGRAM" issue job > out
[ "$(ls job/register/drawings | wc -l)" = 20005 ]
printf X | dd of=job/yard.dwg conv=notrunc 2> /dev/null
rm job/register/transmittal-001.txt

"$PROGRAM" get job yard.dwg A | cmp - issued/site.dwg
for name in S-1.dwg S-2.dwg "$latin1" '-1 basement.dwg'; do
  "$PROGRAM" get job -- "$name" A | cmp - "issued/$name"
done

"$PROGRAM" pack job 1 packs/tender > out
diff -r issued packs/tender/sheets
cmp out packs/tender/contents.txt
cmp filed.txt packs/tender/transmittal-001.txt

"$PROGRAM" pack --since 1 job 2 update > out
[ "$(tail -n +4 out | tr -s ' \n' ' ')" = 'S-1.dwg A B S-2.dwg A - site.dwg A - yard.dwg - A ' ]
[ "$(ls update/sheets | tr '\n' ' ')" = 'S-1.dwg yard.dwg ' ]

# Nothing is printed of a copy that's damaged, even at its very end.
copy=job/register/drawings/$(sha256sum < issued/site.dwg | cut -d ' ' -f 1)
printf X >> "$copy"
if "$PROGRAM" get job site.dwg A > out 2> err; then echo "a damaged copy was printed"; exit 1; fi
[ ! -s out ]
grep -qF "$copy" err
