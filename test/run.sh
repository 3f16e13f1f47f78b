#!/bin/sh
# Tests the output and exit codes of the built program, $PROGRAM. It runs in an empty folder.
set -eu

# Runs a command, saves what it prints in the files out and err, and checks its exit code.
expect_exit() {
  expected_code=$1
  shift
  code=0
  "$@" > out 2> err || code=$?
  if [ "$code" != "$expected_code" ]; then
    echo "$*: expected exit code $expected_code, but got $code: $(cat err)"
    exit 1
  fi
}

expect_text() {
  grep -qF -- "$2" "$1" || { echo "expected '$2' in $1, but got: $(cat "$1")"; exit 1; }
}

printf 'Cook,Chef,5\nNurse,Medic,3\n' > in
printf 'title,level_1\nChef,1\nCook,1\nMedic,2\nNurse,2\n' > expected
expect_exit 0 "$PROGRAM" in --csv families
diff expected out

expect_exit 2 "$PROGRAM" missing
expect_text err 'no such file or folder'

expect_exit 0 "$PROGRAM" --help
expect_text out usage

expect_exit 2 "$PROGRAM" .
expect_text err 'folder'

# A file that's large enough to be read in spans gives the same as any other way to pass it.
awk 'BEGIN { for (i = 0; i < 200000; i++) print "Cook " i % 4999 ",Chef " i % 1013 "," i % 7 }' > in
cat in | "$PROGRAM" > expected
expect_exit 0 "$PROGRAM" in
diff expected out
expect_exit 0 "$PROGRAM" < in
diff expected out
mkfifo pipe
cat in > pipe &
expect_exit 0 "$PROGRAM" pipe
diff expected out

# An earlier table can come through a pipe too.
"$PROGRAM" in --csv families > pipe &
expect_exit 0 "$PROGRAM" in --since pipe --csv changes
echo level,title,family,earlier_level,earlier_family,change | diff - out

expect_exit 2 "$PROGRAM" in --since .
expect_text err 'folder'

sed '150000s/,/;/' in > bad
expect_exit 1 "$PROGRAM" bad
expect_text err 'line 150000: expected three cells'

# Each two stray quotes make one row of the lines between them, however many those are.
sed -e '100000s/^/"/' -e '150000s/,/",/' -e '190000s/^/"/' -e '190001s/,/",/' in > quoted
expect_exit 0 "$PROGRAM" quoted
echo 'job-families: line 100000 starts a row that spans lines (2 in all; check the quotes)' | diff - err

# A stray quote is refused while most of a pipe's 48 MB is still unread.
{ echo 'Welder 6" Pipe,Fitter,3'; yes Cook,Chef,1 | head -n 4000000; } | {
  expect_exit 1 "$PROGRAM"
  unread=$(wc -c)
  [ "$unread" -gt 40000000 ] || { echo "only $unread bytes were left unread"; exit 1; }
}
expect_text err 'line 1: a quote is in the middle of a cell'

# A table is written in parts, by several threads, and losing any of it is still reported.
if [ -w /dev/full ]; then
  expect_exit 3 sh -c '"$PROGRAM" in --csv bridges > /dev/full'
  expect_text err 'the output is incomplete'
fi
