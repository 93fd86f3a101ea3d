#!/bin/sh
# Tests the output and exit codes of the built program, $PROGRAM. It runs in an empty folder.
set -eu

# Runs a command, saves what it prints in the files out and err, and checks its exit code.
expect_exit() {
  expected_code=$1
  shift
  code=0
  "$@" > out 2> err || code=$?
  if [ "$code" != "$expected_code" ]; then
    echo "$*: expected exit code $expected_code, but got $code: $(cat err)"
    exit 1
  fi
}

expect_text() {
  grep -qF -- "$2" "$1" || { echo "expected '$2' in $1, but got: $(cat "$1")"; exit 1; }
}

mkdir src
printf 'import mesh\ndef open_model(): mesh.convert()\n' > src/app.py
printf 'open("was-run", "w")\n' > src/mesh.py
printf 'module,ms\nmesh,12.5\n' > times.csv
expect_exit 0 "$PROGRAM" src times.csv --entry app
expect_text out 'Step 1: move 1 import to save 12.500 ms'
expect_text out 'into open_model (line 2)'
test ! -e was-run

expect_exit 1 "$PROGRAM" src times.csv --entry missing
expect_text err "isn't in src"

expect_exit 2 "$PROGRAM" src missing --entry app
expect_text err 'no such file or folder'

expect_exit 0 "$PROGRAM" --help
expect_text out usage

# The example's made-up times give this plan, whether a callback is named or a record rules it out.
top=$(dirname "$0")/..
cp -R "$top/example" example
cat > plan <<'END'
Startup loads 12 modules in 321.000 ms.
Moving 3 imports saves 276.000 ms, which leaves 45.000 ms.

Step 1: move 2 imports together to save 230.000 ms (230.000 ms so far)
  [1] preview.py:5: from converters import mesh
      into open_model (line 9)
  [2] preview.py:5: from converters import scene
      into open_model (line 9)
  Kept out only by [1] [2] together:
      200.000 ms  3 modules of xml
  Kept out by [1]:
       20.000 ms  converters.mesh
  Kept out by [2]:
       10.000 ms  converters.scene

Step 2: move 1 import to save 46.000 ms (276.000 ms so far)
  [3] preview.py:5: from converters import audio
      into open_sound (line 13)
  Kept out by [3]:
       30.000 ms  converters.audio
       15.000 ms  wave
  Kept out only by [1] [2] [3] together:
        1.000 ms  converters
END
python3 -m trace --listfuncs example/preview.py > ran.log
for option in --after-startup=preview.on_drop --ran=ran.log; do
  expect_exit 0 "$PROGRAM" example example/times.csv --entry preview.py \
    --side-effects crash_reports "$option"
  diff plan out
done

# README.md's commands run as they're shown.
rm out
mkdir out
printf '#!/bin/sh\nexec "$PROGRAM" "$@"\n' > out/defer-imports
chmod +x out/defer-imports
sed -n '/^```sh$/,/^```$/p' "$top/README.md" | grep -v '^```' > commands
sh -e commands > printed

# Times vary, and so may the order of the steps. But the moves are those that it shows.
moves_in() {
  sed -n '/^  \[[0-9]*\] /{s/^  \[[0-9]*\] //;N;s/\n */ /;p;}' "$1" | sort
}

moves_in "$top/README.md" > shown
test "$(wc -l < shown)" -eq 3
moves_in printed | diff shown -

# Once they're made, the converters stay out, and a dropped file still opens.
expect_text printed 'No import that can move would save any of that.'
expect_text tmp/startup.log window
if grep converters tmp/startup.log; then exit 1; fi
echo '<mesh><vertex/></mesh>' > cube.mesh
python3 tmp/demo/preview.py cube.mesh > opened
expect_text opened '1 vertices'
