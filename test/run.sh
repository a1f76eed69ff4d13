#!/bin/sh
# Tests the output and exit codes of the built program, $PROGRAM. It runs in an empty folder.
# The runs that give one file two jobs are in same_file.py.
set -eu

# Runs a command, saves what it prints in the files out and err, and checks its exit code.
expect_exit() {
  expected_code=$1
  shift
  code=0
  "$@" > out 2> err || code=$?
  if [ "$code" != "$expected_code" ]; then
    echo "$*: expected exit code $expected_code, but got $code: $(cat err)"
    exit 1
  fi
}

expect_text() {
  grep -qF -- "$2" "$1" || { echo "expected '$2' in $1, but got: $(cat "$1")"; exit 1; }
}

examples=$(dirname "$0")/../examples
cp "$examples/capture.bin" "$examples/calibration.csv" .

cat > expected <<'END'
time,probe,channel,concentration,status,counts,calibration,boot,sequence
2026-03-01T23:50:00Z,101,0,2.25,calibrated,2750,2026-01-15T00:00:00Z,4,4294967295
2026-03-01T23:50:00Z,101,1,1.2,calibrated,1500,2026-01-15T00:00:00Z,4,4294967295
2026-03-02T00:00:00Z,101,0,2.406,calibrated,2800,2026-03-02T00:00:00Z,4,0
2026-03-02T00:00:00Z,101,1,1.22,calibrated,1525,2026-01-15T00:00:00Z,4,0
2026-03-02T00:10:30Z,102,0,,uncalibrated,310,,1,77
2026-03-02T00:20:00Z,101,0,2.508,calibrated,2900,2026-03-02T00:00:00Z,5,0
END
expect_exit 1 "$PROGRAM" capture.bin --calibration calibration.csv
diff expected out
expect_text err '4 packets accepted, 2 rejected, 17 damaged bytes skipped; 6 readings, 1 uncalibrated'

cat capture.bin | expect_exit 1 "$PROGRAM" - -c calibration.csv
diff expected out

cat calibration.csv | expect_exit 1 "$PROGRAM" capture.bin -c /dev/stdin
diff expected out

if [ -w /dev/full ]; then
  expect_exit 3 sh -c '"$PROGRAM" capture.bin -c calibration.csv > /dev/full'
  expect_text err 'the output is incomplete'

  # The readings are still written when the notices can't be.
  expect_exit 3 sh -c '"$PROGRAM" capture.bin -c calibration.csv 2> /dev/full'
  diff expected out

  printf %s "$(cat calibration.csv)" > unended.csv
  expect_exit 3 sh -c '"$PROGRAM" capture.bin -c unended.csv --state state.csv 2> /dev/full'
  diff expected out
  test ! -e state.csv

  # Nothing is remembered if either stream was lost.
  for loss in '> /dev/full' '2> /dev/full' '>&-' '2>&-'; do
    expect_exit 3 sh -c '"$PROGRAM" capture.bin -c calibration.csv --state state.csv '"$loss"
    test ! -e state.csv
  done
fi

# A link's folder is the one that it leads to.
ln -s kept/state.csv link.csv
for state in kept/state.csv link.csv; do
  expect_exit 2 "$PROGRAM" capture.bin -c calibration.csv --state "$state"
  expect_text err "$state: can't open its folder"
  test ! -s out
done

mkdir kept
expect_exit 1 "$PROGRAM" capture.bin -c calibration.csv --state link.csv
diff expected out
diff - kept/state.csv <<'END'
probe,boot,sequence,time
101,5,0,2026-03-02T00:20:00Z
102,1,77,2026-03-02T00:10:30Z
END

expect_exit 2 "$PROGRAM" missing -c calibration.csv
expect_text err 'no such file or folder'

expect_exit 0 "$PROGRAM" --help
expect_text out usage
expect_text out '--probe ID'
expect_text out 'never create or change the state file'
