#!/bin/sh
# Tests the output and exit codes of the built program, $PROGRAM. It runs in an empty folder.
set -eu

# Runs a command, saves what it prints in the files out and err, and checks its exit code.
expect_exit() {
  expected_code=$1
  shift
  code=0
  "$@" > out 2> err || code=$?
  if [ "$code" != "$expected_code" ]; then
    echo "$*: expected exit code $expected_code, but got $code: $(cat err)"
    exit 1
  fi
}

expect_text() {
  grep -qF -- "$2" "$1" || { echo "expected '$2' in $1, but got: $(cat "$1")"; exit 1; }
}

example=$(dirname "$0")/../example

expect_exit 0 "$PROGRAM" "$example/survey.json" "$example/fields.csv" --nights 10
expect_text out '10 nights from 2027-01-01'
expect_text out 'Same-night pairs'

expect_exit 2 "$PROGRAM" missing "$example/fields.csv"
expect_text err 'no such file or folder'

if [ -w /dev/full ]; then
  expect_exit 3 sh -c '"$@" > /dev/full' sh "$PROGRAM" "$example/survey.json" "$example/fields.csv" --nights 1
  expect_text err 'the report is incomplete'
fi

# A table that's replaced keeps its permissions, and neither a run nor a failed one leaves a draft.
expect_exit 0 "$PROGRAM" "$example/survey.json" "$example/fields.csv" --nights 1 --out tables
chmod 640 tables/deep-exposures.csv
expect_exit 0 "$PROGRAM" "$example/survey.json" "$example/fields.csv" --nights 2 --out tables
ls -lA tables > before
grep -q '^-rw-r-----.* deep-exposures.csv$' before || { echo "the mode changed: $(cat before)"; exit 1; }
[ "$(ls -A tables)" = "$(ls tables)" ] || { echo "a draft was left: $(cat before)"; exit 1; }
expect_exit 3 sh -c 'trap "" XFSZ; ulimit -f 100; "$@"' sh \
  "$PROGRAM" "$example/survey.json" "$example/fields.csv" --nights 20 --out tables
ls -lA tables | diff before -

# A link or a pipe in a table's place isn't read, and stays as it is.
mkdir linked piped
echo mine > linked/notes
ln -s notes linked/time.csv
mkfifo piped/time.csv
for folder in linked piped; do
  expect_exit 3 "$PROGRAM" "$example/survey.json" "$example/fields.csv" --nights 1 --out $folder
done
[ "$(cat linked/time.csv)" = mine ] && [ -L linked/time.csv ] && [ -p piped/time.csv ] || { echo "one was replaced"; exit 1; }

expect_exit 0 "$PROGRAM" --help
expect_text out usage
