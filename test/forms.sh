#!/bin/sh
# Runs twenty forms that can each be lost through the built program, $PROGRAM.
set -eu

# Prints the workflow. Each form has the steps in $1, where N is its number.
forms() {
  awk -v steps="$1" 'BEGIN {
    print "start: order\nend: file"
    for (i = 1; i <= 20; i++) {
      forms = forms (i > 1 ? " + " : "") "form " i
      permits = permits (i > 1 ? " + " : "") "permit " i
      lines = steps
      gsub("N", i, lines)
      gsub(";", "\n", lines)
      print lines
    }
    print "open: order -> " forms "\nclose: " permits " -> file"
  }'
}

# Checks the workflow in the file `in`, with any options that are given.
expect_loss_blamed() {
  code=0
  "$PROGRAM" in "$@" > out || code=$?
  [ "$code" = 1 ] &&
    grep -q '^STUCK: choosing "lose [0-9]*" instead of' out &&
    grep -q '^The search stopped early' out ||
    { echo "expected a lost form, but got exit code $code: $(tail -n 3 out)"; exit 1; }
}

losable='grant N: form N -> permit N;lose N: form N -> nothing'
forms "$losable" > in

# The limit comes first, so that a search that doesn't stop fails before it fills the memory.
expect_loss_blamed --max-states 200000
expect_loss_blamed

# Shuffles the lines, with $1 as the seed.
shuffled() {
  awk -v seed="$1" '{ seed = (seed * 75 + 74) % 65537; print seed, $0 }' | sort -n | cut -d ' ' -f 2-
}

# An amendment loop may leave from the form or the permit, and come back to either.
seed=0
for from in form permit; do
  for to in form permit; do
    seed=$((seed + 1))
    forms "$losable;reject N: $from N -> notice N;amend N: notice N -> $to N" | shuffled $seed > in
    expect_loss_blamed --max-states 200000
  done
done

# This loop has two ways out, so none of it is simplified.
amendable='reject N: form N -> notice N;amend N: notice N -> form N;waive N: notice N -> permit N'
forms "$amendable;$losable" > in
expect_loss_blamed --max-states 200000

# The unopened order can be cancelled too, which is no fault.
for steps in "$losable" "$amendable;$losable"; do
  printf 'end cancelled: void notice\ncancel: order -> void notice\n' > in
  forms "$steps" | sed 's/^end:/end filed:/' >> in
  expect_loss_blamed --max-states 200000
  [ "$(grep -c '^STUCK' out)" = 20 ]
done
