# Reviews

## 2027-01-06, at 3e25647
Two bugs, and some known gaps for the owner to decide on. No page broke rules 1 to 13 of NOTES.md.
Every example has one material, and the default `--kerf` and `--keep`.

### What was tried
- About 70 odd cells, headings, line endings and names, a rack read back from a page, a page given as
  the rack, files cut short, a rack behind a link, and Python killed during a job.
- 2,000 new random jobs with limited and repeated rows on sale, three quarters of them at the limits,
  held to test/audit.py's rules. All passed.
- 1,000 jobs without `available`, on this build and the one before the column. The pages were the same.
- 4,000 jobs with a row of the price list taken away. That never cut more, or cut as much for less.
- 7,500 jobs built from a known answer, and 5,000 searched for a bar that needn't have been bought.
- Large jobs: 20,000 orders, lengths or materials, and 5,000 rows on sale.

### Bugs
**1. A bar is bought for pieces that fit the remainders that the same plan saves.** The rack is empty,
the orders are 5 x 3500, 3 x 2850 and 2 x 250, and this is the price list:

    material,length,price,available
    s,4000,141,4
    s,6000,141,1
    s,2000,8,

The page buys four bars of 4000, cuts one 3500 from each, and saves four offcuts of 497. It also buys
a bar of 2000 just for the 2 x 250, and the total is 713.00. Each 250 fits one of those offcuts, so the
same pieces can be had for 705.00 with no other cut moved. Rule 9 allows this, since it speaks only of
unused bars, but anyone who reads the page can see that the bar is needless.

It happens at ordinary prices too, with nothing short, and without `available`. It showed on 4 of 3,000
random jobs of 3 to 25 lengths at 4 to 6 a metre, and on 21 of 2,000 with prices up to twentyfold apart.

**2. A large job takes minutes, and not seconds, if the rack runs out.** These are 20,000 orders of
just five lengths:

    awk 'BEGIN { print "material,length,quantity"; split("450 640 900 1200 2100", mm)
      for (i = 0; i < 20000; i++) print "steel," mm[i % 5 + 1] "," i % 19 + 1 }' > orders.csv

| Rack | Price list | Time |
|-|-|-|
| `steel,bar,6000,40000` | none | 7 s |
| `steel,bar,6000,18000` | none | 106 s |
| `steel,bar,6000,18000` | `steel,6000,24.50,2000` | 172 s |

The last two cut about half as much as the first, so they should take seconds too. README.md gives "a
few seconds" even for 20,000 different lengths. With half the bars that they need, 2,000 such orders
took 1 s, 5,000 took 7 s and 10,000 took 19 s.

### For the owner to decide
README.md or NOTES.md allows each of these, but each could hurt a user.

1. **The search can miss by a lot on a plain job of two lengths.** README.md's figures for shortage
   and money are from jobs of 5 to 10 pieces, and don't carry over to larger quantities.
   - Order 39 x 1700 and 115 x 650, from a rack of 29 bars of 5000. Nine 650s are reported short. All
     of it fits: cut 10 bars into 2 x 1700 + 2 x 650, and 19 into 1 x 1700 + 5 x 650.
   - Order 390 x 1700 and 1290 x 650, from 290 bars of 5000, with 4800 on sale at 22.00. The page buys
     34 bars for 748.00. Twenty would do, for 440.00: cut 100 and 190 of the rack's bars as above, and
     each bought bar into 7 x 650. So it pays 70% more.
   - Order 18 x 1550 and 14 x 800, with an empty rack and 10 bars of 4000 available. One 800 is short,
     though 8 bars of 2 x 1550 + 1 x 800 and 2 of 1 x 1550 + 3 x 800 give everything. Of 1,500 jobs of
     two lengths that were built to just fit their bars, 36 were left short.
2. **A heading `Available`, with a capital, sets no limit, and nothing says so.** For 3 x 900 with
   `oak,1000,5,1` under that heading, TO BUY asks for 3 bars of the 1, and the exit code is 0. That's
   the harm that the column was added to prevent. Should such a heading be read, or refused?
3. **A row that's on the price list twice doubles the supplier's stock.** With `oak,1000,5,1` twice,
   as when a quote is pasted in again, 2 bars are bought. This belongs with NOTES.md's open question.
4. **README.md's lines for updating the rack replace a link, and not the file behind it.** If rack.csv
   is a symbolic link to a shared rack, it becomes a plain file, and the shared one still lists the
   bars that were cut.

### Also seen
Killing Python during a job gave a warning and a full page. Killing the runtime's helper process, which
starts Python, ended the program with no page and exit code 101, which README.md doesn't list.
