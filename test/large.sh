#!/bin/sh
# Runs large workflows through the built program, $PROGRAM.
set -eu

# Checks the workflow in the file `in`, and expects an exit code and a piece of the report.
expect_report() {
  code=0
  "$PROGRAM" in > out || code=$?
  [ "$code" = "$1" ] || { echo "expected exit code $1, but got $code"; exit 1; }
  grep -qF -- "$2" out || { echo "expected '$2', but got: $(tail -n 5 out)"; exit 1; }
}

# Writes a workflow with $1 parallel branches. Each has the steps in $2, where N is its number.
branches() {
  awk -v count="$1" -v steps="$2" 'BEGIN {
    print "start: order\nend: file"
    for (i = 0; i < count; i++) {
      drafts = drafts " + draft" i
      approvals = approvals " + approved" i
      lines = steps
      gsub("N", i, lines)
      gsub(";", "\n", lines)
      print lines
    }
    print "open: order -> seal" drafts "\nclose: seal" approvals " -> file"
  }' > in
}

# A long sequence.
awk 'BEGIN {
  print "start: d0\nend: d5000"
  for (i = 0; i < 5000; i++) print "s" i ": d" i " -> d" i + 1
}' > in
expect_report 0 'to 1 step, and explored 2 states'

# Amendment loops collapse, however many run side by side.
amendable='approveN: draftN -> approvedN;rejectN: draftN -> noticeN;amendN: noticeN -> draftN'
branches 1000 "$amendable"
expect_report 0 'to 1 step, and explored 2 states'

# They do so too if the shipment starts with their drafts.
sed -e '/^start:/d' -e 's/^open: order ->/start:/' in > started
mv started in
expect_report 0 'to 1 step, and explored 2 states'

# Or if the step after each loop needs a second document.
amendable_pair='fillN: draftN -> formN + listN;rejectN: formN -> noticeN;amendN: noticeN -> formN'
branches 1000 "$amendable_pair;approveN: formN + listN -> approvedN"
expect_report 0 'to 1 step, and explored 2 states'

# A second ending doesn't keep them from collapsing.
for steps in "$amendable" "$amendable_pair;approveN: formN + listN -> approvedN"; do
  branches 1000 "$steps"
  printf 'end cancelled: void notice\ncancel: order -> void notice\n' > cancellable
  sed 's/^end:/end filed:/' in >> cancellable
  mv cancellable in
  expect_report 0 'to 2 steps, and explored 3 states'
  [ "$(grep '^  Lost by' out | tr -d '\n')" = '  Lost by: open  Lost by: cancel' ]
done

# So do branches that consult a list of their own, which the order may open too.
branches 1000 'checkN: draftN + listN -> checkedN + listN;submitN: checkedN + listN -> approvedN'
sed '/^open:/s/draft\([0-9]*\)/& + list\1/g' in > with_lists
mv with_lists in
expect_report 0 'to 1 step, and explored 2 states'

# And those that have an optional step, even if one of them can get stuck.
direct='fillN: draftN -> invoiceN + listN;submitN: invoiceN + listN -> approvedN'
branches 1000 "$direct;translateN: invoiceN -> copyN;resubmitN: copyN + listN -> approvedN"
expect_report 0 'to 1 step, and explored 2 states'
echo 'lose: copy7 -> nothing' >> in
expect_report 1 'STUCK: choosing "lose" instead of "resubmit7"'

# Branches that share a seal don't, so each combination is explored.
branches 16 'stampN: draftN + seal -> approvedN + seal'
expect_report 0 'explored 65,538 states'

# The same mistake in every branch is reported once for each.
branches 10 "$amendable;loseN: draftN -> lostN"
expect_report 1 'STUCK: choosing "lose9" instead of "approve9"'
[ "$(grep -c '^STUCK' out)" = 10 ]

branches 30 "$amendable + originalN"
expect_report 1 'creates another original29'
[ "$(grep -c '^ENDLESS PAPERS' out)" = 30 ]

# A search of 100,000 states is finished, and one that needs a state more ends with the scout.
one_by_one() {
  printf 'start: N x a\nend: z\ncopy: a -> b\nclose: N x b -> z\nrush: N x a -> z\nlose: N x a -> c\n' |
    sed "s/N/$1/" > in
  expect_report 1 'explored 100,000 states'
}

one_by_one 99997
[ "$(grep -c '^The search stopped early' out)" = 0 ]
one_by_one 99998
[ "$(grep -c '^The search stopped early' out)" = 1 ]

# A very long route.
printf 'start: 300000 x a\nend: z\ncopy: a -> 2 x b\nclose: 599999 x b -> z\n' > in
expect_report 1 'copy (300000 times), close'

# Twenty mistakes lead into two large dead ends, where fourteen papers go back and forth.
awk 'BEGIN {
  print "start: order\nend: file\nclose: order -> file"
  for (i = 0; i < 14; i++) {
    print "stamp" i ": a" i " + seal -> b" i " + seal\nerase" i ": b" i " + seal -> a" i " + seal"
  }
  for (j = 0; j < 20; j++) {
    papers = ""
    for (i = 0; i < 14; i++) papers = papers (int(j / 2 ^ i) % 2 ? " + b" : " + a") i
    print "slip" j ": order -> seal + excuse" j % 2 papers
  }
}' > in
expect_report 1 'explored 32,770 states'
[ "$(grep -c '^STUCK' out)" = 20 ]

# One slip blocks a long sequence, which is typed from its end.
awk 'BEGIN {
  print "start: order\nend: file\nclose: order -> file"
  for (i = 4999; i >= 0; i--) print "s" i ": d" i " -> d" i + 1
}' > in
expect_report 4 'Warning: "s0" can never happen, since no step gives d0.'
[ "$(grep -c '^Warning' out)" = 1 ]
[ "$(grep '^  Blocks:  s4999, s4998, .*, s1$' out | tr ',' '\n' | grep -c .)" = 4999 ]

# A thousand slips each block the same two thousand steps.
awk 'BEGIN {
  print "start: order\nend: file\nclose: order -> file"
  for (i = 0; i < 1000; i++) {
    print "slip" i ": typo" i " -> form\nsurvey" i ": form -> report\nsettle" i ": report -> file"
  }
}' > in
expect_report 4 'since no step gives typo999.'
[ "$(grep -c '^Warning' out)" = 1000 ]
[ "$(grep -c '^  Blocks:  survey0, settle0, .*, settle999$' out)" = 1000 ]

# A thousand steps each create a copy, and their loops all join the same one.
awk 'BEGIN {
  print "start: draft\nend: file\naccept: draft -> file\nreject: draft -> notice + copy"
  print "amend: notice -> draft\nwaive: notice -> file"
  for (i = 0; i < 1000; i++) {
    print "query" i ": draft -> question" i " + copy\nanswer" i ": question" i " -> file"
    print "escalate" i ": question" i " -> notice"
  }
}' > in
expect_report 1 'Repeat:  query999, escalate999, amend'
[ "$(grep -c '^ENDLESS PAPERS' out)" = 1001 ]
