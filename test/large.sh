#!/bin/sh
# Runs the built program, $PROGRAM, on large and awkward inputs.
set -eu

# A box of 100 disks. Each has the same nine clipped names, and a catalog with its own long ones.
for disk in $(seq 100); do
  mkdir -p "box/DISK$disk/MYDOCU~1"
  printf '%s\r\n' ' Directory of A:\My Documents' > "box/DISK$disk/DIR.TXT"
  for n in 1 2 3 4 5 6 7 8 9; do
    printf "%$((n * 100))s" "$disk-$n" > "box/DISK$disk/MYDOCU~1/LETTER~$((10 - n)).DOC"
    echo "LETTER~$n DOC $((n * 100)) 03-14-97 2:15p Letter $disk-$n.doc" >> "box/DISK$disk/DIR.TXT"
  done
done

"$PROGRAM" box box-copy > report
test "$(tail -n 1 report)" = '1,000 of 1,000 clipped names restored'
grep -q ' 57-3$' 'box-copy/DISK57/My Documents/Letter 57-3.doc'

# A report of six megabytes is saved whole.
long=$(printf '%0200d' 0)
mkdir -p "deep/$long/$long/$long"
(cd "deep/$long/$long/$long" && seq -f '%05g~1' 10000 | xargs touch)
"$PROGRAM" deep deep-copy --save-report > report
test "$(wc -c < report)" -gt 6000000
cmp report 'deep-copy/Long names.txt'

# One folder of 999 look-alikes, whose stems shrink as their numbers grow.
mkdir crowd
for n in $(seq 999); do
  printf "%${n}s" '' > "crowd/$(printf "%.$((7 - ${#n}))s" PICTUR)~$n.JPG"
  printf 'Picture %s.jpg\t%s\n' "$n" "$n" >> crowd/LIST.TXT
done

"$PROGRAM" crowd > report
test "$(tail -n 1 report)" = '999 of 999 clipped names restored'

# Without the sizes, any of them could have any name. Then each is chosen, and then contradicted.
seq -f 'Picture %g.jpg' 999 > crowd/LIST.TXT
timeout 60 "$PROGRAM" crowd --questions > questions
test "$(wc -l < questions)" = 998001
sed -n '1~1000s/#//p' questions > choices
"$PROGRAM" crowd --choices choices > report
test "$(grep -c ': chosen$' report)" = 999
sed -n '1,99900s/#name/not/p' questions >> choices
code=0
"$PROGRAM" crowd --choices choices > report 2> errors || code=$?
test "$code $(wc -c < report) $(wc -l < errors)" = '2 0 100'

# Noise, and lines of two megabytes that repeat whatever might start or end a name.
mkdir awkward
head -c 10000000 /dev/urandom > awkward/NOISE
touch awkward/ANNUAL~1.DOC
count=0
for piece in 'a ' '1 ' 'a/' 'a.b ' '( ' ') ' 'a ) ' 'x.doc,1,' '"' 'C:\a ' 'A~1 ' 'A~1.B ' 'x A~1 ' \
  '&amp;' 'A~1,' '( a.b ) ' '1.0,' 'x.doc <a ' 'x.doc 1 bytes '; do
  count=$((count + 1))
  yes "$piece" | tr -d '\n' | head -c 2000000 > "awkward/LINE$count"
done

timeout 60 "$PROGRAM" awkward > report
test "$(tail -n 1 report)" = '0 of 1 clipped name restored'

# A table of numbers, with a name at the end of each row. Any of its numbers could start that name.
mkdir table
touch table/ANNUAL~1.DOC
yes "$(yes 1 | head -n 110 | tr '\n' ' ')Annual Report.doc" | head -n 16000 > table/ROWS.TXT
timeout 60 "$PROGRAM" table > report
test "$(tail -n 1 report)" = '1 of 1 clipped name restored'
