#!/bin/sh
# Runs twenty forms that can each be lost through the built program, $PROGRAM.
set -eu

# Prints the workflow. Each form has the steps in $1, where N is its number.
forms() {
  awk -v steps="$1" 'BEGIN {
    print "start: order\nend: file"
    for (i = 1; i <= 20; i++) {
      forms = forms (i > 1 ? " + " : "") "form " i
      permits = permits (i > 1 ? " + " : "") "permit " i
      lines = steps
      gsub("N", i, lines)
      gsub(";", "\n", lines)
      print lines
    }
    print "open: order -> " forms "\nclose: " permits " -> file"
  }'
}

# Checks the workflow in the file `in`, with any options that are given.
expect_loss_blamed() {
  code=0
  "$PROGRAM" in "$@" > out || code=$?
  [ "$code" = 1 ] &&
    grep -q '^STUCK: choosing "lose [0-9]*" instead of' out &&
    grep -q '^The search stopped early' out ||
    { echo "expected a lost form, but got exit code $code: $(tail -n 3 out)"; exit 1; }
}

losable='grant N: form N -> permit N;lose N: form N -> nothing'
forms "$losable" > in

# The limit comes first, so that a search that doesn't stop fails before it fills the memory.
expect_loss_blamed --max-states 200000
expect_loss_blamed
