#!/bin/sh
# Tests the output and exit codes of the built program, $PROGRAM. It runs in an empty folder.
set -eu

# Runs a command, saves what it prints in the files out and err, and checks its exit code.
expect_exit() {
  expected_code=$1
  shift
  code=0
  "$@" > out 2> err || code=$?
  if [ "$code" != "$expected_code" ]; then
    echo "$*: expected exit code $expected_code, but got $code: $(cat err)"
    exit 1
  fi
}

expect_text() {
  grep -qF -- "$2" "$1" || { echo "expected '$2' in $1, but got: $(cat "$1")"; exit 1; }
}

rootzone() {
  "$PROGRAM" roots.csv weather.csv --soil-holds 100 --start-moisture 100 --deep-moisture 100 \
    --allowable-depletion 50 "$@"
}

printf 'date,root_depth_mm\n2027-06-01,200\n' > roots.csv
expect_exit 2 rootzone --max-irrigation 10
expect_text err 'weather.csv: no such file or folder'

printf 'date,rain_mm,use_mm\n2027-06-01,0,8\n2027-06-02,0,8\n' > weather.csv
expect_exit 0 rootzone --max-irrigation 10
expect_text out '2027-06-02   6.00'

expect_exit 1 rootzone --max-irrigation 2
expect_text out '1 day falls short'

if [ -w /dev/full ]; then
  to_full_disk() { "$@" > /dev/full; }
  expect_exit 3 to_full_disk rootzone --max-irrigation 10
  expect_text err 'the output is incomplete'
  for option in --help -h; do
    expect_exit 3 to_full_disk "$PROGRAM" "$option"
    expect_text err 'rootzone: the output is incomplete'
  done
fi

expect_exit 0 "$PROGRAM" --help
expect_text out usage
expect_text out '--irrigation-step MM'
expect_text out 'needed with irrigation_mm, and refused without it'
