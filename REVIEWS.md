# Reviews

## 2027-01-07, at fe73da9

Two bugs. I saw no wrong verdict and no panic.

### What I tried
- About 55,000 generated workflows, through the built program. I compared the 44,000 that have few
  states with a model of my own: verdicts, equations, routes, blame, `Waiting`, `Futile`, `Lost by`
  and `Blocks`, some with `--max-states`. Bug 2 came from these.
- About 2,900 with endless loops or many states, whose warnings and `Futile` lines I checked by a
  backward search, and 550 made wide enough to send out the scout. Another 67,000, with counts up to
  2^63, were only watched for panics.
- Some forty large workflows, with up to a thousand branches, 500 endings or 50,000 copies.
- Odd names and counts in English and Japanese, a byte-order mark, CRLF, an empty file, a folder, a
  full disk, and a report piped back in.

### Bug 1: branches that consult a paper of their own multiply the time and memory
Each branch here is a sequence of two steps, and shares nothing with the others. `check` consults the
list by having it on both sides, as README.md advises.

    n=14; all() { seq -f "$1 %g" -s ' + ' $n; }
    { echo "start: order"; echo "end: file"
      echo "open: order -> $(all invoice) + $(all list)"
      for i in $(seq $n); do
        echo "check $i: invoice $i + list $i -> checked $i + list $i"
        echo "submit $i: checked $i + list $i -> permit $i"
      done
      echo "close: $(all permit) -> file"; } | tmp/main

**Right answer:** SOUND, at once. README.md says that a thousand sequences or choices that rejoin take
under a second side by side, and this is none of the kinds of branch that it says stay.

**What it did:** it explored 4,782,971 states, in 48 seconds and 3 GB, and each further branch triples
the states. I stopped 15 branches at 4.5 GB, with no report. With 20 and `--max-states 1000000` it says
UNDECIDED. If `check` doesn't consult the list, a thousand branches take 0.2 seconds.

An optional step before a join does the same, though it's a choice that rejoins in the same document.
Fourteen of these branches took 59 seconds and 3.4 GB:

    fill N: form N -> invoice N + list N
    submit N: invoice N + list N -> permit N
    translate N: invoice N -> copy N
    resubmit N: copy N + list N -> permit N

### Bug 2: a bad choice goes unmentioned if it later leads to the same papers as another

    start: contract
    end: file
    ship by sea: contract -> BL
    present: BL -> file
    ship by air: contract -> AWB
    send by courier: contract -> slip
    advise air: AWB -> notice
    advise courier: slip -> notice

**Right answer:** a STUCK fault for `ship by air`, and one for `send by courier`. NOTES.md promises one
for each choice that rules out closing, and README.md says that none is missed unless the search
stopped early. NOTES.md excepts steps that have the same effect, but these give different documents.

**What it did:** the search finished, and blamed only `ship by air`. The report never mentions the
courier. The verdict, NOT SOUND, is right. If the last line gives `notice 2`, both are blamed.

### For the owner to decide
These follow README.md and NOTES.md, but could hurt a clerk.
- **Leftovers in many branches get no verdict.** Give each of 16 forms `grant N: form N -> permit N`
  and `rush N: form N -> permit N + slip N`. I stopped it at 4.5 GB, after 35 seconds, with no report.
  Twenty forms that can be lost, with one coupon to reissue any of them, went the same way, and so did
  24 steps that consult one L/C. Should there be a default limit, so that it says UNDECIDED before it
  uses up the memory?
- **One amendment step can give thousands of faults.** Put ten checks in a row, each with
  steps like `yes 0: d0 -> d1` and `no 0: d0 -> d1 + note 0`, and add `amend: d10 -> d0`. Each mix
  of answers counts as a loop, so there are 1,023 ENDLESS PAPERS paragraphs. Should one that names no
  new paper be left out, as with LEFT BEHIND?
- **A `Blocks` line can hide a second slip.** If `stamp: claim + sael -> stamped + sael` is downstream
  of another slip, it's only listed as blocked, and nothing names `sael`. That's the ticket's rule, since
  the step gives `sael` itself.
- **A misspelling that feeds an amendment loop isn't named.** With `open: order -> drafft` and a loop
  on `draft`, the warning is `"amend" can never happen.`, about a step with nothing wrong in it. This
  is the open question in NOTES.md.
- **Some everyday counts are read as names, with no warning:** `契約書2部`, `BL【3通】`, `BL 3通(正本)`
  and `3通のBL`. A step that gives `契約書2部` to one that needs `契約書×2` makes the workflow NOT SOUND.
- **Some names are refused with a puzzling message.** `FAX一覧` and `統一XML` are taken for counts. A
  pasted left-to-right mark (U+200E) doesn't show, but is refused as a control character.
