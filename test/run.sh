#!/bin/sh
# Tests the output and exit codes of the built program, $PROGRAM. It runs in an empty folder.
set -eu

# Runs a command, saves what it prints in the files out and err, and checks its exit code.
expect_exit() {
  expected_code=$1
  shift
  code=0
  "$@" > out 2> err || code=$?
  if [ "$code" != "$expected_code" ]; then
    echo "$*: expected exit code $expected_code, but got $code: $(cat err)"
    exit 1
  fi
}

expect_text() {
  grep -qF -- "$2" "$1" || { echo "expected '$2' in $1, but got: $(cat "$1")"; exit 1; }
}

printf '%s 30 6\n' 0 60 120 180 240 300 > tube
expect_exit 0 "$PROGRAM" tube
expect_text out 'Strength lost      41.0%'

printf '%s 30 6\n' 0 120 240 > sparse
expect_exit 1 "$PROGRAM" sparse
expect_text err 'too sparse'
test ! -s out

# The most readings that a file can have: one every hundredth of a degree.
awk 'BEGIN { for (i = 0; i < 36000; i++) print i / 100, 30, 6 }' > largest
expect_exit 0 "$PROGRAM" largest
expect_text out 'Strength lost      41.0%'
expect_text out 'Readings           36000'

# As many, with every one but the first a sunken wound, far from the only drilling.
awk 'BEGIN { print 0, 30, 6; for (i = 1; i < 36000; i++) print i / 100, 20, "open" }' > sunken
expect_exit 0 "$PROGRAM" sunken
expect_text out 'against 21206 if solid'
expect_text out 'Radius raised      at 0.0°, '

# As many, with a slight ridge every fifth of a degree, so that there are 900 dips to search.
awk 'BEGIN { for (i = 0; i < 36000; i++) print i / 100, (i % 20 ? 30 : 30.001), 6 }' > ridged
expect_exit 0 "$PROGRAM" ridged
expect_text out 'Weakest direction  any'

expect_exit 0 "$PROGRAM" --limit 50 --tolerance 3 largest
expect_text out 'Cautious loss      65.6%, against 41.0% as measured'
expect_text out 'Drill next         no gap stands out'

expect_exit 0 "$PROGRAM" --limit 50 sunken
expect_text out 'Verdict            at or over the limit'

expect_exit 0 "$PROGRAM" --bark 3 --limit 50 largest
expect_text out 'Under the bark     greatest loss 62.4%, with 3 taken off'
expect_text out 'Verdict            at or over the limit'

expect_exit 0 "$PROGRAM" --bark 3 sunken
expect_text out 'Under the bark     greatest loss 100.0%, with 3 taken off'

expect_exit 1 "$PROGRAM" --bark 6 largest
expect_text err 'under the bark'
test ! -s out

expect_exit 2 "$PROGRAM" --limit tube
expect_text err '--limit'

expect_exit 2 "$PROGRAM" missing
expect_text err 'no such file or folder'

expect_exit 0 "$PROGRAM" --help
expect_text out usage
