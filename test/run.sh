#!/bin/sh
# Runs the built program on real files, pipes and links.
set -eu
examples=$(cd "$(dirname "$0")/../examples" && pwd)
expected=$examples/december-001-003.txt

extract() { "$PROGRAM" --layout "$examples/chain.layout" --store 001 --store 003 "$@"; }

expect_exit() {
  wanted=$1
  shift
  code=0
  "$@" > out 2> err || code=$?
  [ "$code" = "$wanted" ] || { echo "$*: exit code $code, not $wanted: $(cat err)"; exit 1; }
}

cp "$examples/december.txt" register
extract register --out saved
cmp saved "$expected"

gzip < register | gunzip | extract /dev/stdin > piped
cmp piped "$expected"

head -n 40 register > cut-short
expect_exit 1 extract cut-short
grep -q "cut-short:41: the register ends before its 9999" err
[ ! -s out ]

ln -s register link
expect_exit 2 extract register --out link
expect_exit 2 extract /dev/stdin --out register < register
cmp register "$examples/december.txt"

append_to() { extract register >> "$1"; }
expect_exit 2 append_to register
grep -q "standard output is one of the input files" err
cmp register "$examples/december.txt"
append_to appended
cmp appended "$expected"
