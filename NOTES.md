# Notes

## Open questions
- **Does a step that can never happen make a workflow unsound?** The textbook says so, but SPEC.md
  names only two conditions. Such a step gets a warning, and doesn't change the verdict.
- **Which documents are originals?** SPEC.md doesn't say, so all are: a loop that keeps creating any
  document is a fault. It always breaks one of the two conditions anyway.
- **When is a shipment closed?** As soon as it holds the end documents. Anything else that it holds
  then is left behind, even if a later step could clear it away.

## Rules that must always hold
1. If my workflow is called sound, a shipment can always still be closed, whatever has happened.
2. If my workflow is called sound, no shipment closes with a paper left over.
3. Every equation that I'm shown has whole-number weights, and no step upsets it.
4. Every fault that I'm shown is real, and I can reach it by following the steps that are listed.
5. Simplifying my workflow never changes its verdict.
6. The check comes to an end, even if my workflow creates papers forever.
