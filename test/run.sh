#!/bin/sh
# Runs the built program on real files, pipes and links.
set -eu
examples=$(cd "$(dirname "$0")/../examples" && pwd)
expected=$examples/december-001-003.txt

extract() { "$PROGRAM" --layout layout --store 001 --store 003 "$@"; }

expect_exit() {
  wanted=$1
  shift
  code=0
  "$@" > out 2> err || code=$?
  [ "$code" = "$wanted" ] || { echo "$*: exit code $code, not $wanted: $(cat err)"; exit 1; }
}

cp "$examples/december.txt" register
cp "$examples/chain.layout" layout
extract register --out saved
cmp saved "$expected"

gzip < register | gunzip | extract /dev/stdin > piped
cmp piped "$expected"

head -n 40 register > cut-short
expect_exit 1 extract cut-short
grep -q "cut-short:41: the register ends before its 9999" err
[ ! -s out ]

ln -s register link
expect_exit 2 extract register --out link
expect_exit 2 extract /dev/stdin --out register < register
cmp register "$examples/december.txt"

# A pipe doesn't say which file it comes from.
piped() { cat register | extract /dev/stdin "$@"; }
expect_exit 2 piped --out register
grep -q exists err
cmp register "$examples/december.txt"

ln register hard-link
expect_exit 2 extract register --out hard-link

append_to() { extract register >> "$1"; }
for input in register layout; do
  expect_exit 2 append_to $input
  grep -q "standard output is one of the input files" err
done
cmp register "$examples/december.txt"
cmp layout "$examples/chain.layout"
append_to appended
cmp appended "$expected"

# Whichever stream leads to an input, and however the run would have ended, no input changes.
for input in register link hard-link layout; do
  for streams in ">> $input" "2>> $input" ">> $input 2>&1" "2<> $input"; do
    for options in "" "--store 404" "--out register" "--out /dev/stderr" "--out nowhere/saved"; do
      eval "extract register $options $streams" > out 2> err || true
      cmp register "$examples/december.txt" && cmp layout "$examples/chain.layout" ||
        { echo "an input was changed by: extract register $options $streams"; exit 1; }
    done
  done
done

append_all_to() { extract register >> "$1" 2>&1; }
expect_exit 2 append_all_to register
cmp register "$examples/december.txt"

# A device, such as a terminal, may be both read and written. This one is just an empty register.
from_and_to() { extract "$1" > "$1"; }
expect_exit 1 from_and_to /dev/null
