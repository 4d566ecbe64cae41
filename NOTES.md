# Notes

## Open questions
- **What does "cheaper" mean?** SPEC.md gives no prices, so a plan's cost is measured in length. A
  leftover is taken to be worth half as much as the same length of full bar. At full worth it would
  cost nothing to start a new bar for every piece, and at none there'd be no reason to save one.
- **Is one plan chosen for the whole job?** Here the cheaper one is chosen for each material, since
  a length of brass can't be weighed against a length of pine. The result is never dearer than
  either whole plan.
- **Are bars' ends trimmed before cutting?** Here they aren't. A workshop that trims should list the
  usable length in its rack.

## Rules that must always hold
1. For every bar, the pieces, blade losses and remainder add up exactly to its length.
2. Each ordered piece is cut once from the right material, or reported short.
3. No plan uses a leftover, or a full bar, that the rack doesn't hold.
4. A piece is never reported short while something that it could be cut from is left over.
5. The updated rack is the old rack, less the bars that were cut, plus the remainders that were saved.
6. The saw list is never worse than the one that the old module would have given.
