# Notes

## Open questions
None.

## Rules that must always hold
1. For every bar, the pieces, blade losses and remainder add up exactly to its length.
2. Each ordered piece is cut once from the right material, or reported short.
3. No plan takes a leftover or a full bar that the rack doesn't hold, or buys one that isn't on sale.
   A row of the price list has no more bars on sale than it has `available`.
4. A piece is never reported short while something that it could be cut from is left over, or is
   still on sale.
5. The updated rack is the old rack, less the bars that were taken from it, plus the remainders that
   were saved, including those of bought bars. It never gains a bar that's merely on sale.
6. The saw list is never worse than the old module's, if that gives a sound one.
7. A price list changes only the plans of materials that are on it and would be short without it.
8. A price list never leaves a material with more length short than it has without one.
9. No bar is bought whose pieces would all fit one bar or offcut that's left unused in the rack.
10. No bar is bought while one of the same material and length is still on sale for less.
11. TO BUY lists exactly the bars that the saw list buys, and its sums are exact.
12. An empty `available` cell and a missing `available` column both mean 1,000,000,000 bars, and give
    the same page.
13. No line of a file is swallowed by another's cell.
14. A two-length batch is never needlessly short or overpaid. That's a material with up to 2,000
    pieces of two lengths, at most one length in the rack, and at most one row on sale.
15. No saw list has a needless bar, as README.md defines one, unless the search's plan was rejected.

## Other rules
### Reading the files
- A length is at most 1,000,000. A count is from 0 to 1,000,000,000. A price is above 0 and at most
  1,000,000, to at most two decimal places.
- Plain spaces and tabs around a material's name are dropped, but a non-breaking space is part of it.
  A name can't hold control characters, or be only spaces of any kind.
- A row of the rack or the price list that matches no order is passed over without a word.
- The price list is read by the same rules as the rack. A missing or bad list is bad input, even if
  nothing needs buying.

### Cutting
- Bars' ends aren't trimmed before cutting. A workshop that trims should list the usable length.
- The blade takes its width after every piece. The last piece on a bar may end closer to the end
  than that, and then the blade takes only what's left.
- When stock runs out, no order has priority: the aim is to cut the most length. Orders of the same
  length and material are served from the top of the file down.
- A bar that's spared is used for pieces that were short, or in place of a dearer one that was bought.

### Buying
- A row that's sold out counts as if it weren't on the list.
- Of rows with the same material, length and price, the one with the most bars is bought from first.
  Rows that are repeated add up, except that those whose turn would come after one with the full
  1,000,000,000 aren't on sale.
- In a plan's cost and its number of bars, a bought bar counts as a full bar.

### Choosing a plan
- If the old module's plan has a needless bar and the search has found nothing cheaper, the search's
  plan is the old module's without its needless bars. The page gives the old module's cost unmended.
- When it buys, the old module is given the bars on sale as its rack. If either its plan for the rack
  or its plan for buying is missing or wrong, the whole is rejected.
- If one plan fails its check, or Python stops without giving one, that's reported on standard error
  and the other is printed, with the usual exit code. If neither can be used, or the grouping can't,
  nothing is printed. When the search's plan for buying is rejected, the old module's can't be used if
  it would break rule 8.

### The page
- In the saw list, a material's bars from the rack come before those that are bought.
- TO BUY has a line for each row that's bought from, even if two have the same length and price. Its
  materials are in the saw list's order, each with its longest bar first, and then its cheapest. Money
  has two decimal places.
- The updated rack joins rows that are alike, while their count stays within the limit, and leaves
  out empty rows. An offcut that isn't used stays in it, even if it's shorter than `--keep`.
