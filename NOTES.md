# Notes

## Open questions
- **What does "cheaper" mean?** SPEC.md gives no prices, so a plan's cost is measured in length. A
  leftover is taken to be worth half as much as the same length of full bar. At full worth it would
  cost nothing to start a new bar for every piece, and at none there'd be no reason to save one.
- **Is one plan chosen for the whole job?** Here the cheaper one is chosen for each material, since
  a length of brass can't be weighed against a length of pine. The result is never dearer than
  either whole plan.
- **Are bars' ends trimmed before cutting?** Here they aren't. A workshop that trims should list the
  usable length in its rack.
- **Should names that look alike be one material?** Here "oak", "Oak" and "oak" with a non-breaking
  space after it are three. Such an order is reported short, and such a row of the rack is passed over
  without a word. Matching loosely would mend that, but could join names that are meant to differ.
- **Should a job fail if the old module gives no sound plan?** Here the search's plan is printed with
  a warning and the usual exit code, though it may be dearer than the old module's would have been.
- **Should the updated rack keep other columns, such as a bin number?** Here it drops them, so they're
  lost when it replaces the old file. To keep them, a new offcut would need values for them too.

## Rules that must always hold
1. For every bar, the pieces, blade losses and remainder add up exactly to its length.
2. Each ordered piece is cut once from the right material, or reported short.
3. No plan uses a leftover, or a full bar, that the rack doesn't hold.
4. A piece is never reported short while something that it could be cut from is left over.
5. The updated rack is the old rack, less the bars that were cut, plus the remainders that were saved.
6. The saw list is never worse than the old module's, if that gives a sound one.

## Other rules
- The blade takes its width after every piece. The last piece on a bar may end closer to the end
  than that, and then the blade takes only what's left.
- Materials match only if they're spelled alike, apart from plain spaces and tabs around them, so
  "Oak" isn't "oak". A name can't hold control characters, or be only spaces of any kind.
- A length is at most 1,000,000 and a count at most 1,000,000,000, so that the arithmetic is exact.
  A count may be 0. Columns with other names are ignored, even `Label` with a capital.
- On a tie, the old module's plan is printed. The same files and options always give the same page.
- If one plan fails its check, or Python stops without giving one, that's reported on standard error
  and the other is printed. If neither can be used, or the grouping can't, nothing is printed.
- When stock runs out, no order has priority: the aim is to cut the most length. Orders of the same
  length and material are served from the top of the file down.
- The updated rack joins rows that are alike, while their count stays within the limit, and leaves
  out empty rows. An offcut that isn't used stays in it, even if it's shorter than `--keep`.
