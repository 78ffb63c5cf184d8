# Notes

## Rules that must always hold
1. If my workflow is called SOUND or INCOMPLETE, a shipment can always still reach one of my
   endings, whatever has happened, and none closes with a paper left over.
2. If my workflow is called SOUND, each of its steps can happen in some shipment, and each named
   ending is reached by the steps listed for it.
3. Every equation that I'm shown has whole-number weights, and no step upsets it.
4. Every fault that I'm shown is real, however early the search stopped. I can reach it by following
   the steps that are listed, and no choice is blamed if that shipment could still close just after it.
5. Simplifying my workflow never changes its verdict.
6. The check comes to an end, even if my workflow creates papers forever.
7. A `Waiting` line names a paper that can still arrive in full only when each missing paper can.
8. `Lost by` names just the steps, as I typed them, that can put that ending out of reach.
9. Every step on a `Blocks` line really can never happen. If the search finishes, each step that can
   never happen either has a warning of its own or is on a `Blocks` line, and no step is ever both.

## Other rules
These are the rules that neither SPEC.md nor README.md gives.

### Reading a workflow
- Any of Unicode's line breaks ends a line, and so a comment. That includes a lone CR.
- There's one `start` and at least one ending, and none of those can be `nothing`.
- No two steps have the same name. An ending's name follows the rules for a step's, and may be a
  step's too. Of two lines that clash, the later is refused.
- Names that differ only in case, character width or the size of their spaces are the same.
  Characters that don't show, such as a zero-width space or a variation selector, are ignored.
- A name can't contain `:` `,` `、` `|` `#` `*`, `->`, `→` or a control character. A document's name
  can't contain `+` either.
- An arrow with a stroke attached, such as `-->`, `<->` or `ー→`, is refused. `オーダー→` is read, since
  that's a long vowel. A name that ends in a dash needs a space before the arrow.
- A count is at least 1. `✕` and `✖` are read as `×`.
- A near miss for a count, such as `3 invoice`, `3xBL`, `BLx3` or `BL×3通`, is refused, not read as a
  name. So a document's name can't begin with a number that stands as a word of its own, or have an
  `x` beside a number, as `box3` does. `annex 3`, `box 3` and a plain `x2` are names.
- A sign such as `①` or `²` isn't a digit. So `別紙①` and `別紙1` differ, `別紙①通` is a name,
  and `BL×③` is refused.

### Faults
- Every document is an original, so a loop that keeps creating any document is a fault.
- A paper that's left over at closing is a fault even if a later step could clear it away, or turn it
  into the rest of a larger ending.
- Faults are examples, not a full list. A leftover gets a paragraph only for a new pair of ending and
  document, and a step that creates a loop's extra paper gets none if an earlier loop has that step.
- Bad choices that are first open at the same point are shown in typed order. Of good rivals that
  simplify to one step, only the first is named.
- A step is `Waiting` if it can never happen, though the shipment has an unfinished paper for it. A
  paper is finished only in as many copies as every ending has.
- A loop that joins a shorter one comes after it. Steps are counted as typed.

### The rest of the report
- Weights in equations have no limit, and negative terms are moved across the `=`. A name that has a
  `=` is quoted there. Each ending that doesn't satisfy an equation is pointed out under it.
- A route after `After` is a short one, but a simplified sequence counts as one step, and is always
  followed to its end. So a leftover paper is shown as what such a sequence makes of it.
- A step that only consults a document that nothing else gives counts as a circle of one, for
  warnings and `Blocks` lines.
- Warnings about endings come after those about steps. The last line speaks of endings only if no step
  has a warning.
- A report that can't be written, even to a closed pipe, ends the run with 2.

### Stopping early
- Once a loop is found to create papers, the verdict is settled, and the search for other faults
  stops on finding 50,000 more states. A fault that needs the loop's extra papers isn't reported until
  that loop is mended.
- If the scout stops the search, the report has the scout's faults, and the leftovers seen so far. If
  the scout finds none, only `--max-states` limits the search.
- The scout isn't used once a loop has settled the verdict, or with a `--max-states` of 100,000 or
  less. It looks at about 100,000 states at most, which count neither toward that limit nor in the
  report.
- A search that stopped early says so, never gives SOUND or INCOMPLETE, and warns of no impossible
  steps.
- If a shipment could hold 2^63 − 1 of one document, the run may end with an error instead of a verdict.
