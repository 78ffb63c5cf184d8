# Reviews

## 2027-01-07, at fe73da9

Two bugs. I saw no wrong verdict and no panic.

### What I tried
- About 55,000 generated workflows, through the built program. I compared the 44,000 that have few
  states with a model of my own: verdicts, equations, routes, blame, `Waiting`, `Futile`, `Lost by`
  and `Blocks`, some with `--max-states`. Bug 2 came from these.
- About 2,900 with endless loops or many states, whose warnings and `Futile` lines I checked by a
  backward search, and 550 made wide enough to send out the scout. Another 67,000, with counts up to
  2^63, were only watched for panics.
- Some forty large workflows, with up to a thousand branches, 500 endings or 50,000 copies.
- Odd names and counts in English and Japanese, a byte-order mark, CRLF, an empty file, a folder, a
  full disk, and a report piped back in.

### Bug 1: branches that consult a paper of their own multiply the time and memory
Each branch here is a sequence of two steps, and shares nothing with the others. `check` consults the
list by having it on both sides, as README.md advises.

    n=14; all() { seq -f "$1 %g" -s ' + ' $n; }
    { echo "start: order"; echo "end: file"
      echo "open: order -> $(all invoice) + $(all list)"
      for i in $(seq $n); do
        echo "check $i: invoice $i + list $i -> checked $i + list $i"
        echo "submit $i: checked $i + list $i -> permit $i"
      done
      echo "close: $(all permit) -> file"; } | tmp/main

**Right answer:** SOUND, at once. README.md says that a thousand sequences or choices that rejoin take
under a second side by side, and this is none of the kinds of branch that it says stay.

**What it did:** it explored 4,782,971 states, in 48 seconds and 3 GB, and each further branch triples
the states. I stopped 15 branches at 4.5 GB, with no report. With 20 and `--max-states 1000000` it says
UNDECIDED. If `check` doesn't consult the list, a thousand branches take 0.2 seconds.

An optional step before a join does the same, though it's a choice that rejoins in the same document.
Fourteen of these branches took 59 seconds and 3.4 GB:

    fill N: form N -> invoice N + list N
    submit N: invoice N + list N -> permit N
    translate N: invoice N -> copy N
    resubmit N: copy N + list N -> permit N

### Bug 2: a bad choice goes unmentioned if it later leads to the same papers as another

    start: contract
    end: file
    ship by sea: contract -> BL
    present: BL -> file
    ship by air: contract -> AWB
    send by courier: contract -> slip
    advise air: AWB -> notice
    advise courier: slip -> notice

**Right answer:** a STUCK fault for `ship by air`, and one for `send by courier`. NOTES.md promises one
for each choice that rules out closing, and README.md says that none is missed unless the search
stopped early. NOTES.md excepts steps that have the same effect, but these give different documents.

**What it did:** the search finished, and blamed only `ship by air`. The report never mentions the
courier. The verdict, NOT SOUND, is right. If the last line gives `notice 2`, both are blamed.

### For the owner to decide
These follow README.md and NOTES.md, but could hurt a clerk.
- **Leftovers in many branches get no verdict.** Give each of 16 forms `grant N: form N -> permit N`
  and `rush N: form N -> permit N + slip N`. I stopped it at 4.5 GB, after 35 seconds, with no report.
  Twenty forms that can be lost, with one coupon to reissue any of them, went the same way, and so did
  24 steps that consult one L/C. Should there be a default limit, so that it says UNDECIDED before it
  uses up the memory?
- **One amendment step can give thousands of faults.** Put ten checks in a row, each with
  steps like `yes 0: d0 -> d1` and `no 0: d0 -> d1 + note 0`, and add `amend: d10 -> d0`. Each mix
  of answers counts as a loop, so there are 1,023 ENDLESS PAPERS paragraphs. Should one that names no
  new paper be left out, as with LEFT BEHIND?
- **A `Blocks` line can hide a second slip.** If `stamp: claim + sael -> stamped + sael` is downstream
  of another slip, it's only listed as blocked, and nothing names `sael`. That's the ticket's rule, since
  the step gives `sael` itself.
- **A misspelling that feeds an amendment loop isn't named.** With `open: order -> drafft` and a loop
  on `draft`, the warning is `"amend" can never happen.`, about a step with nothing wrong in it. This
  is the open question in NOTES.md.
- **Some everyday counts are read as names, with no warning:** `契約書2部`, `BL【3通】`, `BL 3通(正本)`
  and `3通のBL`. A step that gives `契約書2部` to one that needs `契約書×2` makes the workflow NOT SOUND.
- **Some names are refused with a puzzling message.** `FAX一覧` and `統一XML` are taken for counts. A
  pasted left-to-right mark (U+200E) doesn't show, but is refused as a control character.

## 2027-01-08, at 9a2a70e

Two more bugs, both in what a NOT SOUND report tells the clerk to mend. I saw no wrong verdict and no
panic. The code hasn't changed since the review above, so its two bugs are still open.

### What I tried
- 30,000 generated workflows with amendment loops, dead ends and steps that leave a paper. I checked
  against a model of my own that each bad choice is blamed, each endless or leftover paper is named, and
  each step that creates papers in a loop is on a `Repeat` line. Only the last failed, 231 times. The
  two smallest are bug 2 of the review above, with loops for choices, and led me to bug 2 below.
- Which choice is blamed when no shipment can close, and when `--max-states` stops the search.
- About 110 large workflows: six kinds of branch with an outer loop, a cancellation or one lost form,
  rows of a thousand stages typed in three orders, and thirteen variants of the forms that can be lost.
- Each example cut short at every byte, two workflows in one file, a link, a pipe, a Shift JIS file
  name, five other encodings, odd options, and some forty more odd names.

### Bug 1: good choices are blamed for a slip elsewhere
The only slip here is `polcy`.

    start: contract
    end: file
    open: contract -> booking + invoice + polcy
    ship by sea: booking -> BL
    ship by air: booking -> AWB
    present by sea: invoice + BL + policy -> file
    present by air: invoice + AWB + policy -> file

**Right answer:** STUCK for want of `policy`, with no choice blamed. Sea against air makes no difference
to closing, and with `policy` spelled right it's SOUND. NOTES.md gives a fault to a choice "that rules
out closing", and README.md says that the right choice is blamed. If `invoice` is misspelled in a version
with no policy, the report does say just "a shipment comes to a dead end".

**What it did:** both of its faults blame that choice, and each advises what the other condemns:

    STUCK: choosing "ship by sea" instead of "ship by air" leaves a later step without AWB.
    STUCK: choosing "ship by air" instead of "ship by sea" leaves a later step without BL.

A shipment by sea has no use for an AWB. The verdict is right, and the warnings do name `policy`. But if
the slip is a count, so that both `present` steps need `2 x invoice`, the same two headlines appear and
the warnings give no reason.

A search that stops early can blame the good choice in place of a bad one. Have `open` give
`form + booking + invoice`, put `lose: form -> nothing` and `grant: form -> permit` after it, and write
`permit` for `policy`. The full search rightly blames `lose` alone. With `--max-states 7`, the only fault
blames `ship by sea`, although a shipment can close after it.

### Bug 2: a loop that creates papers goes unmentioned if it joins a shorter one

    start: draft
    end: file
    accept: draft -> file
    reject: draft -> notice + copy
    amend: notice -> draft
    waive: notice -> file
    query: draft -> question + copy
    answer: question -> file
    escalate: question -> notice

**Right answer:** ENDLESS PAPERS for `reject, amend`, and for `query, escalate, amend`. NOTES.md promises
a fault for each loop. Neither of its exceptions applies: `reject` and `query` give different documents,
and neither loop needs the other's papers.

**What it did:** the search finished, and showed only `reject, amend`. The report never mentions `query`,
which is a second line to mend. Its loop appears once `copy` is taken out of `reject`. The verdict is
right. Unlike bug 2 of the review above, this happens with no step simplified away.

### For the owner to decide
- **`--max-states` doesn't keep a wide workflow from using up the memory,** though README.md offers it
  for that. A thousand branches like `stamp N: draft N + seal -> ok N + seal` took 1.5 GB with
  `--max-states 100`. I stopped them at 4 GB with `--max-states 1000`, and a hundred branches with
  `--max-states 100000`. Should the limit count the states that are found, and not just those explored?
- **One step that cancels an opened order undoes all the simplifying.** README.md's own example has such
  a step, `cancel: booking + invoice -> void notice`, but its timings are for an unopened order. With
  one-step branches and a `cancel` that needs all their drafts, 22 branches took 48 seconds and 3.4 GB
  to be called SOUND, and I stopped 24 at 4 GB.
- **A branch that ends by throwing a paper away isn't simplified,** and isn't in README.md's list of those
  that stay. With `grant N: draft N -> ok N + copy N` and `shred N: copy N -> nothing`, I stopped 24
  branches at 4 GB, with no report.
- **A step that's numbered with `#` is dropped without a word.** `＃２ lose: order -> slip` is a comment,
  so a workflow whose only fault is that step is called SOUND.
- **A size or a letter X in a name can be read as a count.** `証明写真 3×4` is four copies of `証明写真 3`,
  and `Form X 1` is the same document as `Form`. Only the report's names show it.
