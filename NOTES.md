# Notes

## Open questions
None.

## Rules that must always hold
1. If my workflow is called SOUND or INCOMPLETE, a shipment can always still reach one of my
   endings, whatever has happened.
2. If my workflow is called SOUND or INCOMPLETE, no shipment closes with a paper left over.
3. Every equation that I'm shown has whole-number weights, and no step upsets it.
4. Every fault that I'm shown is real, however early the search stopped, and I can reach it by
   following the steps that are listed.
5. Simplifying my workflow never changes its verdict.
6. The check comes to an end, even if my workflow creates papers forever.
7. If my workflow is called SOUND, each of its steps can happen in some shipment.
8. A Waiting line names a paper that can still arrive in full only when each missing paper can.
9. If my workflow is called SOUND, each named ending is reached by the steps listed for it.
10. `Lost by` names just the steps, as I typed them, that can put that ending out of reach.
11. Every step on a `Blocks` line really can never happen.
12. No step is both on a `Blocks` line and given a warning of its own.
13. If the search finishes, each step that can never happen has a warning or is on a `Blocks` line.
14. No choice is blamed if the shipment shown could still close just after it, however early the
    search stopped.

## Other rules
- Every document is an original, so a loop that keeps creating any document is a fault.
- A shipment is closed as soon as it holds all of any ending's documents. Unless it then holds
  exactly those of some ending, the rest is left behind, even if a later step could clear it away or
  turn it into the rest of a larger ending.
- LEFT BEHIND names the ending that leaves the fewest papers, counting copies, and on a tie the
  first typed.
- Names that differ only in case, character width or the size of their spaces are the same.
- A sign such as `①` or `²` isn't a digit. So `別紙①` and `別紙1` differ, `別紙①通` is a name,
  and `BL×③` is refused.
- Characters that don't show, such as a zero-width space or a variation selector, are ignored.
- A name can't contain `:` `,` `、` `|` `#` `*`, `->`, `→` or a control character. Only a step's name
  can contain `+`.
- An arrow with a stroke attached, such as `-->`, `<->` or `ー→`, is refused. `オーダー→` is read, since
  that's a long vowel. A name that ends in a dash needs a space before the arrow.
- A near miss for a count, such as `3 invoice`, `3xBL`, `BLx3` or `BL×3通`, is refused, not read as a
  name. So a document's name can't begin with a number that stands as a word of its own, or have an
  `x` beside a number, as `box3` does. `annex 3`, `box 3` and a plain `x2` are names.
- `✕` and `✖` are read as `×`.
- Any of Unicode's line breaks ends a line, and so a comment. That includes a lone CR.
- No two steps have the same name. There's one `start`, and either one plain `end` or one or more
  named endings. None of those can be `nothing`.
- An ending's name follows the rules for a step's, and may be a step's too. No two endings have the
  same name, or the same documents and counts. Of two lines that clash, the later is refused.
- Steps can go on after closing, even to another ending, and may use an ending's documents, as they
  do a shared seal.
- A count is at least 1. If a shipment could hold 2^63 − 1 of one document, the run may end with an
  error instead of a verdict. Weights in equations have no limit.
- The equations are a basis, each in lowest terms. Negative terms are moved across the `=`. Each
  ending that doesn't satisfy one is pointed out under it. A name that has a `=` is quoted there.
- Faults are examples, not a full list: one for each choice that rules out closing, each new pair
  of ending and leftover document, and each step that creates a loop's extra paper, unless an earlier
  loop has it. Of steps that have the same effect as typed, a fault names only the first. Two choices
  that only do harm together are one fault.
- A loop that joins a shorter one comes after it. Steps are counted as typed.
- Bad choices that are first open at the same point are shown in typed order, each in its own
  paragraph even if they rejoin. Of good rivals that simplify to one step, only the first is named.
- A step is `Waiting` if it can never happen, though the shipment has an unfinished paper for it. A
  paper is finished only in as many copies as every ending has.
- A document that's in the start, or is given by a step that can happen, isn't cut off, even if there
  are never enough copies of it.
- In a circle of steps that only wait for one another, the first typed keeps the warning, and the rest
  go on its `Blocks` line. A step that only consults a document that nothing else gives is a circle of
  one.
- Named endings get their paragraphs, or their warnings if they can't be reached, only when the
  search finishes with no fault. Such a warning comes after those about steps, and makes the verdict
  INCOMPLETE. The last line speaks of endings only if no step has a warning.
- A route after `After` is a short one, but a simplified sequence counts as one step, and is always
  followed to its end. So a leftover paper is shown as what such a sequence makes of it.
- Endings, and the steps after `Lost by`, are listed in typed order.
- A fault that needs a loop's extra papers isn't reported until that loop is mended.
- Once a loop is found to create papers, the verdict is settled, and the search for other faults
  stops on finding 50,000 more states.
- Otherwise a search that needs over 100,000 states stops there if the scout finds a stuck shipment.
  The report has the scout's faults, and the leftovers seen so far. If the scout finds none, only
  `--max-states` limits the search.
- The scout isn't used with a `--max-states` of 100,000 or less. It looks at about 100,000 states at
  most, which count neither toward that limit nor in the report.
- A search that stopped early says so, never gives SOUND or INCOMPLETE, and warns of no impossible
  steps.
- A report that can't be written, even to a closed pipe, ends the run with 2.
