# Notes

## Open questions about the spec
- **What is a saving measured against?** SPEC.md asks for "the messages saved by batching" and gives
  no baseline. Here it's a separate check for each lookup, and not a log entry for each.
- **Can nodes crash?** SPEC.md names only partitions, so nodes never lose their memory and the
  membership is fixed. A restart would have to keep the term, the vote, the log and the count of
  lookups, or an old grant could be taken to cover a new lookup.

## Rules that must always hold
1. A lookup reflects every registration that was acknowledged before it began, whichever node
   answers it. So a deposed leader never returns an old address.
2. A lookup never relies on a check that started before it arrived.
3. A new leader answers nothing until it has committed an entry in its own term.
4. No lookup is answered until a majority has confirmed its check, and the node that answers has
   applied the log as far as that check noted.
5. An acknowledged registration is never lost, and no two nodes commit different entries at one
   position.
6. A lookup adds nothing to the log.
