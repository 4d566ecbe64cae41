# Notes

## Open questions
None.

## Rules that must always hold
1. For every bar, the pieces, blade losses and remainder add up exactly to its length.
2. Each ordered piece is cut once from the right material, or reported short.
3. No plan takes a leftover, or a full bar, that the rack doesn't hold, or buys one that isn't on sale.
4. A piece is never reported short while something that it could be cut from is left over, or is
   still on sale.
5. The updated rack is the old rack, less the bars that were taken from it, plus the remainders that
   were saved, including those of bought bars. It never gains a bar that's merely on sale.
6. The saw list is never worse than the old module's, if that gives a sound one.
7. Bars are bought only for a material that's on the price list and would be short without it. Any
   other material is planned and printed as if there were no list.
8. A price list never leaves a material with more length short than it has without one.
9. No bar is bought whose pieces would all fit one bar or offcut that's left unused in the rack.
10. TO BUY lists exactly the bars that the saw list buys, and its sums are exact.
11. No more bars are bought from a row of the price list than it has available.
12. No bar is bought while one of the same material and length is still on sale for less.
13. A price list without the column `available` gives the same page as one with all its cells empty.
14. No line of a file is swallowed by another's cell.
15. A two-length batch is never needlessly short or overpaid. That's a material with up to 2,000
    pieces of two lengths, at most one length in the rack, and at most one row on sale.
16. No saw list has a needless bar, as README.md defines one, unless the search's plan was rejected.

## Other rules
- The cheaper plan has less length short, then less to pay, then the lower cost, then fewer bars. In
  the last two, a bought bar counts as a full bar.
- Cost is measured in length, and a leftover is worth half as much as the same length of full bar. At
  full worth it would cost nothing to start a new bar for every piece, and at none there'd be no
  reason to save one.
- The cheaper plan is chosen for each material, and not once for the whole job.
- Bars' ends aren't trimmed before cutting. A workshop that trims should list the usable length.
- The blade takes its width after every piece. The last piece on a bar may end closer to the end
  than that, and then the blade takes only what's left.
- Materials match only if they're spelled alike, apart from plain spaces and tabs around them, so
  "Oak" isn't "oak", and nor is "oak" with a non-breaking space after it. A row of the rack or the
  price list that matches no order is passed over without a word. A name can't hold control
  characters, or be only spaces of any kind.
- A length is at most 1,000,000 and a count at most 1,000,000,000, so that the arithmetic is exact.
  A count may be 0. Columns with other names are ignored, even if two differ only in their capitals.
- If `--kerf` or `--keep` is given twice, the last one counts.
- The price list is read by the same rules as the rack. A price is above 0 and at most 1,000,000, to
  at most two decimal places. A missing or bad list is bad input, even if nothing needs buying.
- `available` is read as any other count is, but an empty cell or a missing column means 1,000,000,000.
  A row that's sold out counts as if it weren't on the list.
- Rows of one material and length are bought from in turn, the cheapest first, and at the same price,
  the one with the most bars. Rows that are repeated add up, except that those that would come after
  one with the full 1,000,000,000 aren't on sale.
- When it buys, the old module's plan is its own plan for the rack, followed by its plan for the
  pieces still short, with the bars on sale as its rack. If either part is missing or wrong, the
  whole is rejected. The search plans the rack and the bars on sale together.
- If the old module's plan has a needless bar and the search has found nothing cheaper, the search's
  plan is the old module's without its needless bars. The old module's cost is still that of its own.
- A bar that's spared is used for pieces that were short, or in place of a dearer one that was bought.
- On a tie, the old module's plan is printed. The same files and options always give the same page.
- If one plan fails its check, or Python stops without giving one, that's reported on standard error
  and the other is printed, with the usual exit code. If neither can be used, or the grouping can't,
  nothing is printed. When the search's plan for buying is rejected, the old module's can't be used if
  it would break rule 8.
- When stock runs out, no order has priority: the aim is to cut the most length. Orders of the same
  length and material are served from the top of the file down.
- In the saw list, a material's bars from the rack come before those that are bought. TO BUY has a
  line for each row that's bought from, even if two have the same length and price. Its materials are
  in the saw list's order, each with its longest bar first, and then its cheapest. Money has two
  decimal places.
- The updated rack joins rows that are alike, while their count stays within the limit, and leaves
  out empty rows. An offcut that isn't used stays in it, even if it's shorter than `--keep`. It has
  just its four columns, so any others, such as a bin number, are dropped.
