#!/bin/sh
# Runs the built program on real files, pipes and links.
set -eu
examples=$(cd "$(dirname "$0")/../examples" && pwd)
expected=$examples/december-001-003.txt

extract() { "$PROGRAM" --layout layout --store 001 --store 003 "$@"; }

expect_exit() {
  wanted=$1
  shift
  code=0
  "$@" > out 2> err || code=$?
  [ "$code" = "$wanted" ] || { echo "$*: exit code $code, not $wanted: $(cat err)"; exit 1; }
}

cp "$examples/december.txt" register
cp "$examples/chain.layout" layout
extract register --out saved
cmp saved "$expected"

gzip < register | gunzip | extract /dev/stdin > piped
cmp piped "$expected"

head -n 40 register > cut-short
expect_exit 1 extract cut-short
grep -q "cut-short:41: the register ends before its 9999" err
[ ! -s out ]

ln -s register link
expect_exit 2 extract register --out link
expect_exit 2 extract /dev/stdin --out register < register
cmp register "$examples/december.txt"

# A pipe doesn't say which file it comes from.
piped() { cat register | extract /dev/stdin "$@"; }
expect_exit 2 piped --out register
grep -q exists err
cmp register "$examples/december.txt"

ln register hard-link
expect_exit 2 extract register --out hard-link

# These are the ways to hand an input over without naming its file.
mkfifo named-pipe
with_inputs() {
  register=$1 layout=$2
  shift 2
  "$PROGRAM" "$register" --layout "$layout" --store 001 --store 003 "$@"
}
piped_layout() { cat layout | with_inputs register /dev/stdin "$@"; }
both_piped() { cat register | { cat layout | with_inputs /dev/fd/3 /dev/stdin "$@"; } 3<&0; }
through_named_pipe() {
  cat register > named-pipe &
  status=0
  with_inputs named-pipe layout "$@" || status=$?
  kill $! 2> /dev/null || true
  wait
  return $status
}

# A shell passes a long here-document in this way, and a short one through a pipe.
through_deleted_copy() {
  cp register copy
  { rm copy; extract /dev/stdin "$@"; } < copy
}

# Then no file is replaced, by whichever name. A new file, a device or a stream takes the extract.
for handed_over in piped piped_layout both_piped through_named_pipe through_deleted_copy; do
  for output in register ./register link hard-link layout saved; do
    expect_exit 2 $handed_over --out $output
    grep -q exists err
    cmp register "$examples/december.txt"
    cmp layout "$examples/chain.layout"
  done

  $handed_over --out new
  cmp new "$expected"
  rm new
  $handed_over --out /dev/null
  $handed_over --out /dev/stdout > printed
  cmp printed "$expected"
  $handed_over --out /dev/stderr 2> printed
  cmp printed "$expected"
done

# A report gets the same care. A pipe can't be read twice, but every store is still found.
piped_report() { cat register | "$PROGRAM" /dev/stdin --layout layout --compare "$@"; }
expect_exit 2 piped_report --out register
cmp register "$examples/december.txt"
expect_exit 0 piped_report --out new-report
[ "$(cat new-report)" = "|LINE|STORE|CODE|GROUP|FIELD|FILED|REBUILT|DIFFERENCE|PARENT|
|END|0|" ]
[ ! -s err ]

# It's still the register's own name if standard output leads there too.
piped_to_both() { piped --out register >> register; }
expect_exit 2 piped_to_both
cmp register "$examples/december.txt"

# The register's file may only appear while the pipe is being read. The blank lines overfill the
# pipe, so by then the program has begun to read.
saved_on_the_way() {
  { cat register; yes "" | head -n 2000000; cp register late; } | extract /dev/stdin --out late
}
expect_exit 2 saved_on_the_way
cmp late register

# With ordinary files, even on standard input, an earlier output is replaced.
for input in register link /dev/stdin; do
  echo earlier > saved
  extract $input --out saved < register
  cmp saved "$expected"
done

append_to() { extract register >> "$1"; }
for input in register layout; do
  expect_exit 2 append_to $input
  grep -q "standard output is one of the input files" err
done
cmp register "$examples/december.txt"
cmp layout "$examples/chain.layout"
append_to appended
cmp appended "$expected"

# Whichever stream leads to an input, and however the run would have ended, no input changes.
for input in register link hard-link layout; do
  for streams in ">> $input" "2>> $input" ">> $input 2>&1" "2<> $input"; do
    for options in "" "--store 404" "--out register" "--out /dev/stderr" "--out nowhere/saved" \
      "--compare" "--compare --out register"; do
      eval "extract register $options $streams" > out 2> err || true
      cmp register "$examples/december.txt" && cmp layout "$examples/chain.layout" ||
        { echo "an input was changed by: extract register $options $streams"; exit 1; }
    done
  done
done

append_all_to() { extract register >> "$1" 2>&1; }
expect_exit 2 append_all_to register
cmp register "$examples/december.txt"

# A device, such as a terminal, may be both read and written. This one is just an empty register.
from_and_to() { extract "$1" > "$1"; }
expect_exit 1 from_and_to /dev/null
