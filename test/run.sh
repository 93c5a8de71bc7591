#!/bin/sh
# Tests the output and exit codes of the built program, $PROGRAM. It runs in an empty folder.
set -eu
example="$(dirname "$0")/../examples/north-basin.json"

# Runs a command, saves what it prints in the files out and err, and checks its exit code.
expect_exit() {
  expected_code=$1
  shift
  code=0
  "$@" > out 2> err || code=$?
  if [ "$code" != "$expected_code" ]; then
    echo "$*: expected exit code $expected_code, but got $code: $(cat err)"
    exit 1
  fi
}

expect_text() {
  grep -qF -- "$2" "$1" || { echo "expected '$2' in $1, but got: $(cat "$1")"; exit 1; }
}

expect_exit 0 "$PROGRAM" plan "$example"
expect_text out 'No zone falls below its threshold.'

expect_exit 0 "$PROGRAM" map "$example" --week 16 --out map.svg
python3 -c 'import xml.dom.minidom as dom; assert len(dom.parse("map.svg").getElementsByTagName("circle")) == 960'

# Another run gives the same plan and the same map.
expect_exit 0 "$PROGRAM" map "$example" --week 16
cmp out map.svg
"$PROGRAM" plan "$example" > plan.txt
expect_exit 0 "$PROGRAM" plan "$example"
cmp out plan.txt

# The basin file is safe under another name too.
cp "$example" basin.json
ln -s basin.json link.json
expect_exit 2 "$PROGRAM" map basin.json --week 1 --out link.json
expect_text err 'would overwrite the basin file'
cmp basin.json "$example"

# Output that's lost isn't a success.
if [ -c /dev/full ]; then
  expect_exit 3 sh -c '"$PROGRAM" plan basin.json > /dev/full'
  expect_text err 'the plan is incomplete'
  expect_exit 3 sh -c '"$PROGRAM" map basin.json --week 1 > /dev/full'
  expect_text err "couldn't write the map"
fi

expect_exit 2 "$PROGRAM" plan missing
expect_text err 'no such file or folder'

expect_exit 0 "$PROGRAM" --help
expect_text out usage
