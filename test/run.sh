#!/bin/sh
# Runs the built program, $PROGRAM, on a real disk, for what the simulated one can't show.
set -eu

# Runs the program, saves what it prints in the files report and errors, and checks its exit code.
expect_exit() {
  expected_code=$1
  shift
  code=0
  "$PROGRAM" "$@" > report 2> errors || code=$?
  if [ "$code" != "$expected_code" ]; then
    echo "$*: expected exit code $expected_code, but got $code: $(cat errors)"
    exit 1
  fi
}

describe() { find "$1" -printf '%P %y %m %s %T@\n' | sort; }

# Two names are in the bytes of DOS, and only one of them is in a catalog.
menu=$(printf 'CAF\220ME~1.TXT')
stray=$(printf 'M\232LLER~1.TXT')
mkdir -p in/MYDOCU~1 in/EMPTY
head -c 1400000 /dev/urandom > in/MYDOCU~1/ANNUAL~1.DOC
echo soup > "in/$menu"
echo stray > "in/$stray"
printf 'Caf\351 menu.txt\r\n' > in/LIST.TXT
printf 'A:\\My Documents\\Annual Report.doc\t1400000\n' > catalog
chmod 444 in/MYDOCU~1/ANNUAL~1.DOC
touch -d '1997-03-14 14:15:00 UTC' in/MYDOCU~1/ANNUAL~1.DOC in/MYDOCU~1
chmod 700 in
describe in > before

expect_exit 0 -c catalog in out
diff - report <<'END'
restored CAFÉME~1.TXT -> Café menu.txt
    LIST.TXT, line 1: name, folder
restored MYDOCU~1 -> My Documents
    catalog, line 1: name, contents, folder
restored MYDOCU~1/ANNUAL~1.DOC -> Annual Report.doc
    catalog, line 1: name, size, folder
kept MÜLLER~1.TXT: no long name found
3 of 4 clipped names restored
END

cmp in/MYDOCU~1/ANNUAL~1.DOC 'out/My Documents/Annual Report.doc'
cmp "in/$menu" 'out/Café menu.txt'
cmp "in/$stray" "out/$stray"
test -d out/EMPTY
test "$(stat -c %a out)" = 700
test "$(stat -c %a out/LIST.TXT)" = "$(stat -c %a in/LIST.TXT)"
test "$(stat -c '%a %Y' 'out/My Documents/Annual Report.doc')" = '444 858348900'
test "$(stat -c %Y 'out/My Documents')" = 858348900
describe in | diff before -

# The copy's name is taken now, and a link doesn't hide that a copy would be inside the tree.
expect_exit 2 in out
ln -s in alias
expect_exit 2 in alias/out
describe in | diff before -

# Files that end at or near the edge of a chunk, or in zeros that may be stored as a hole.
mkdir sizes
for size in 0 1 65535 65536 65537 262143 262144 262145 1048576; do
  head -c "$size" /dev/urandom > "sizes/R$size"
  head -c "$size" /dev/zero > "sizes/Z$size"
  cat "sizes/R$size" "sizes/Z$size" > "sizes/RZ$size"
  cat "sizes/Z$size" "sizes/R$size" > "sizes/ZR$size"
done

expect_exit 0 sizes sizes-copy
diff -r sizes sizes-copy

# A pipe would hang a program that opened it.
mkfifo in/PIPE
expect_exit 1 alias/ second/
grep -q '^left out PIPE' report
test -d second/EMPTY
test ! -e second/PIPE

# The saved report is dated now, and is open only to those who can get at FOLDER's files.
mkdir dated
touch -d '1997-03-14 14:15:00 UTC' "dated/$stray" dated
for row in '755 022 644' '700 022 600' '750 022 640' '555 022 644' '775 002 664' '777 077 600' \
  '711 022 600' '744 022 600' '764 000 600' '752 000 600'; do
  set -- $row # FOLDER's mode, the umask, and the report's mode
  chmod "$1" dated
  (umask "$2" && expect_exit 0 --save-report dated "dated-$1")
  cmp report "dated-$1/Long names.txt"
  test "$(stat -c '%F %a' "dated-$1/Long names.txt")" = "regular file $3"
  test "$(stat -c %Y "dated-$1/Long names.txt")" -ge "$(stat -c %Y before)"
done

# A round of questions and choices, which may also come through a pipe.
mkdir letters
echo 'Dear Bob' > letters/LETTER~1.DOC
echo 'Dear Ann' > letters/LETTER~2.DOC
printf 'Letter to Ann.doc\nLetter to Bob.doc\n' > letters/LIST.TXT
expect_exit 0 letters --questions
sed '3s/#//' report > 'my choices'
expect_exit 0 letters letters-copy --choices 'my choices'
grep -qx '    my choices, line 3: chosen' report
cmp letters/LETTER~1.DOC 'letters-copy/Letter to Bob.doc'
cmp letters/LETTER~2.DOC 'letters-copy/Letter to Ann.doc'
mkfifo piped
timeout 20 sh -c 'cat "my choices" > piped' &
expect_exit 0 letters --questions --choices piped
wait
test ! -s report
cat 'my choices' | expect_exit 0 letters --choices /dev/fd/7 7<&0 < /dev/null
grep -qx '    /dev/fd/7, line 3: chosen' report

# A link doesn't hide that the choices are inside the tree, and a folder can't be read as them.
touch in/MINE.TXT
expect_exit 2 in third --choices alias/MINE.TXT
expect_exit 2 in third --choices letters
test ! -e third

# COPY gives the group and others no right that FOLDER denies them.
for row in '744 700' '754 750' '755 755' '750 750' '700 700'; do
  set -- $row # FOLDER's mode and COPY's
  chmod "$1" dated
  (umask 022 && expect_exit 0 dated "plain-$1" && expect_exit 0 dated "saved-$1" --save-report)
  modes="$(stat -c %a "plain-$1") $(stat -c %a "saved-$1")"
  test "$modes" = "$2 $2" || { echo "a FOLDER of $1 gave copies of $modes"; exit 1; }
done
