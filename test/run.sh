#!/bin/sh
# Tests the output and exit codes of the built program, $PROGRAM. It runs in an empty folder.
set -eu

# Runs a command, saves what it prints in the files out and err, and checks its exit code.
expect_exit() {
  expected_code=$1
  shift
  code=0
  "$@" > out 2> err || code=$?
  if [ "$code" != "$expected_code" ]; then
    echo "$*: expected exit code $expected_code, but got $code: $(cat err)"
    exit 1
  fi
}

expect_text() {
  grep -qF -- "$2" "$1" || { echo "expected '$2' in $1, but got: $(cat "$1")"; exit 1; }
}

cat > bad.curv <<END
curvature-components 1
spacetime A line
coordinates t
point p 0
tensor F ab
symmetry ab = -ba
at p
  [t,t] = 1
end
END
expect_exit 1 "$PROGRAM" check bad.curv
expect_text err 'so F[t,t] = -1, by ab = -ba on line 6'

expect_exit 2 "$PROGRAM" check missing
expect_text err 'no such file or folder'

# Output that's lost never passes for success.
sed 's/] = 1/] = 0/' bad.curv > good.curv
to_full_disk() { "$@" > /dev/full; }
for command in check expand compare; do
  expect_exit 101 to_full_disk "$PROGRAM" "$command" good.curv
done
expect_exit 3 to_full_disk "$PROGRAM" rewrite good.curv

expect_exit 0 "$PROGRAM" --help
expect_text out usage
