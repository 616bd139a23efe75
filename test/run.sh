#!/bin/sh
# Runs each command of the built program, $PROGRAM, in an empty folder.
set -eu

expect() {
  expected_code=$1 expected_output=$2
  shift 2
  code=0
  output=$("$PROGRAM" "$@" 2> err) || code=$?
  if [ "$code" != "$expected_code" ] || [ "$output" != "$(printf "$expected_output")" ]; then
    echo "$*: exited with $code, and printed: $output $(cat err)"
    exit 1
  fi
}

expect_with_no_room_to_print() {
  expected_code=$1
  shift
  code=0
  "$PROGRAM" "$@" > /dev/full 2> err || code=$?
  if [ "$code" != "$expected_code" ]; then
    echo "$* > /dev/full: exited with $code, and printed: $(cat err)"
    exit 1
  fi
}

expect 3 '' course scan
expect 3 '' course salvage
expect 0 added course add green-7 2027-03-15 spray 'fungicide, 1.5 l'
expect 0 added course add green-7 2027-03-01 fertilize
expect 1 '' course add green-7 2027-03-01 fertilize
expect 2 '' course add green-7 2027-03-01 "$(printf 'not \377 text')"
expect 0 'green-7\t2027-03-15\tspray\tfungicide, 1.5 l' course scan green-7 --from 2027-03-02
expect 0 removed course remove green-7 2027-03-15 spray
expect 1 '' course find green-7 2027-03-15 spray
expect 0 'recovered 1 treatment' course recover
expect 0 'green-7\t2027-03-01\tfertilize\t' course find green-7 2027-03-01 fertilize

expect_with_no_room_to_print 0 course add tee-1 2027-03-10 aerate
expect_with_no_room_to_print 101 course find tee-1 2027-03-10 aerate
expect_with_no_room_to_print 0 course remove tee-1 2027-03-10 aerate
expect 1 '' course find tee-1 2027-03-10 aerate

# This is near the longest argument that Linux passes.
long=$(head -c 130000 /dev/zero | tr '\0' x)
expect 0 added course add "$long" 9999-12-31 "$long" "$long"
expect 0 'renamed 1 treatment' course rename -- "$long" -h
expect 1 '' course rename "$long" green-7
expect 2 '' course rename green-7 "$(printf 'not \377 text')"
expect_with_no_room_to_print 0 course rename -- -h "$long"
expect 0 "$long\t9999-12-31\t$long\t$long" course scan "$long"

# With its header overwritten, the log still gives up its treatments.
printf 'not a log' | dd of=course/records.skip conv=notrunc 2> /dev/null
expect 3 '' course scan
expect 3 "green-7\t2027-03-01\tfertilize\t\n$long\t9999-12-31\t$long\t$long" course salvage
expect_with_no_room_to_print 101 course salvage

# What it prints starts a new log, which a sheet can correct.
"$PROGRAM" course salvage > saved.txt 2> err || true
expect 0 'dry run: added 2, skipped 0' new import --dry-run saved.txt
[ ! -e new ]
expect 0 'added 2, skipped 0' new import -- saved.txt
"$PROGRAM" new scan | cmp - saved.txt
"$PROGRAM" new scan | expect 0 'added 0, skipped 2' new import -
expect_with_no_room_to_print 0 new import saved.txt
expect_with_no_room_to_print 0 new import saved.txt --dry-run
expect 2 '' new import course

mkfifo pipe
printf 'remove\t%s\t9999-12-31\t%s\n' "$long" "$long" > pipe &
expect 0 'added 0, removed 1' new apply pipe
expect 0 'green-7\t2027-03-01\tfertilize\t' new scan

# A linked folder works. A linked file is refused, and a hard-linked one can only be read.
ln -s new season
expect 0 added season add tee-1 2027-03-10 aerate
expect 0 'recovered 2 treatments' season recover
mkdir top
mv new top/2027
ln -s 2027/records.skip top/records.skip
expect 3 '' top scan
expect 3 '' top remove tee-1 2027-03-10 aerate
cp -al top/2027 copy
expect 0 'tee-1\t2027-03-10\taerate\t' copy scan tee-1
expect 3 '' copy remove tee-1 2027-03-10 aerate
expect 3 '' top/2027 recover
rm -r copy
expect 0 removed top/2027 remove tee-1 2027-03-10 aerate
