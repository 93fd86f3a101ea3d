#!/bin/sh
# Tests the output and exit codes of the built program, $PROGRAM. It runs in an empty folder.
set -eu

# Runs a command, saves what it prints in the files out and err, and checks its exit code.
expect_exit() {
  expected_code=$1
  shift
  code=0
  "$@" > out 2> err || code=$?
  if [ "$code" != "$expected_code" ]; then
    echo "$*: expected exit code $expected_code, but got $code: $(cat err)"
    exit 1
  fi
}

expect_text() {
  grep -qF -- "$2" "$1" || { echo "expected '$2' in $1, but got: $(cat "$1")"; exit 1; }
}

mkdir src
printf 'import mesh\ndef open_model(): mesh.convert()\n' > src/app.py
printf 'open("was-run", "w")\n' > src/mesh.py
printf 'module,ms\nmesh,12.5\n' > times.csv
expect_exit 0 "$PROGRAM" src times.csv --entry app
expect_text out 'Step 1: move 1 import to save 12.500 ms'
expect_text out 'into open_model (line 2)'
test ! -e was-run

expect_exit 1 "$PROGRAM" src times.csv --entry missing
expect_text err "isn't in src"

expect_exit 2 "$PROGRAM" src missing --entry app
expect_text err 'no such file or folder'

expect_exit 0 "$PROGRAM" --help
expect_text out usage

# README.md shows the whole plan for the example.
top=$(dirname "$0")/..
expect_exit 0 "$PROGRAM" "$top/example" "$top/example/times.csv" --entry preview.py \
  --side-effects crash_reports --after-startup preview.on_drop
sed -n '/^```$/,/^```$/p' "$top/README.md" | grep -v '^```$' | diff - out

# Its commands for a record run as they're shown, and give the same plan.
mv out plan
mkdir out
printf '#!/bin/sh\nexec "$PROGRAM" "$@"\n' > out/defer-imports
chmod +x out/defer-imports
cp -R "$top/example" example
sed -n '/^    python3 -m trace/,/^$/p' "$top/README.md" | sh -e | diff plan -
