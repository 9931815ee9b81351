#!/bin/sh
# Makes each loop invariant of `split` and `lines` false in turn, in a copy of the project, and
# expects the gate's proof to fail at that line. An invariant is only proved if some file of the
# project calls its function, so one could drop out of the gate unnoticed.
set -eu

package=$PWD
work=$(mktemp -d)
trap 'rm -rf "$work"' EXIT

cp -R ./*.stet demo meaning proofs test tests "$work"
cd "$work"

# Takes a function's name, the start of one of its invariants, and a false start to put there.
expect_refusal() {
  line=$(awk "/^pub fn Annotated.$1\\(/ { is_in = 1 } is_in && /invariant $2/ { print NR; exit }" \
    "$package/cutting.stet")
  sed "${line:?$1 has no such invariant}s/invariant $2/invariant $3/" "$package/cutting.stet" \
    > cutting.stet

  status=0
  stet prove --thorough > report 2>&1 || status=$?

  # 3 means that the code compiled, and a claim wasn't proved.
  if [ "$status" != 3 ] || ! grep -q "NOT READY.*cutting.stet:$line[^0-9]" report; then
    cat report
    echo "the gate didn't refuse \`invariant $3\` in $1, and exited with $status"
    exit 1
  fi
}

# Each holds as the loop starts, and is only false after a pass.
for name in split lines; do
  expect_refusal $name '[a-z]*.size == index' 'index == 0'
  expect_refusal $name 'reader' 'reader.next_run == 0 and reader'
  expect_refusal $name 'every i, done' 'not any i, done'
done
