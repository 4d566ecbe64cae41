# Reviews

## 2027-01-06, at 3e25647
Two bugs, and some known gaps for the owner to decide on. No page broke rules 1 to 13 of NOTES.md.
Every example has one material, and the default `--kerf` and `--keep`.

### What was tried
- About 70 odd cells, headings, line endings and names, a rack read back from a page, a page given as
  the rack, files cut short, a rack behind a link, and Python killed during a job.
- 2,000 new random jobs with limited and repeated rows on sale, three quarters of them at the limits,
  held to test/audit.py's rules. All passed.
- 1,000 jobs without `available`, on this build and the one before the column. The pages were the same.
- 4,000 jobs with a row of the price list taken away. That never cut more, or cut as much for less.
- 7,500 jobs built from a known answer, and 5,000 searched for a bar that needn't have been bought.
- Large jobs: 20,000 orders, lengths or materials, and 5,000 rows on sale.

### Bugs
**1. A bar is bought for pieces that fit the remainders that the same plan saves.** The rack is empty,
the orders are 5 x 3500, 3 x 2850 and 2 x 250, and this is the price list:

    material,length,price,available
    s,4000,141,4
    s,6000,141,1
    s,2000,8,

The page buys four bars of 4000, cuts one 3500 from each, and saves four offcuts of 497. It also buys
a bar of 2000 just for the 2 x 250, and the total is 713.00. Each 250 fits one of those offcuts, so the
same pieces can be had for 705.00 with no other cut moved. Rule 9 allows this, since it speaks only of
unused bars, but anyone who reads the page can see that the bar is needless.

It happens at ordinary prices too, with nothing short, and without `available`. It showed on 4 of 3,000
random jobs of 3 to 25 lengths at 4 to 6 a metre, and on 21 of 2,000 with prices up to twentyfold apart.

**2. A large job takes minutes, and not seconds, if the rack runs out.** These are 20,000 orders of
just five lengths:

    awk 'BEGIN { print "material,length,quantity"; split("450 640 900 1200 2100", mm)
      for (i = 0; i < 20000; i++) print "steel," mm[i % 5 + 1] "," i % 19 + 1 }' > orders.csv

| Rack | Price list | Time |
|-|-|-|
| `steel,bar,6000,40000` | none | 7 s |
| `steel,bar,6000,18000` | none | 106 s |
| `steel,bar,6000,18000` | `steel,6000,24.50,2000` | 172 s |

The last two cut about half as much as the first, so they should take seconds too. README.md gives "a
few seconds" even for 20,000 different lengths. With half the bars that they need, 2,000 such orders
took 1 s, 5,000 took 7 s and 10,000 took 19 s.

### For the owner to decide
README.md or NOTES.md allows each of these, but each could hurt a user.

1. **The search can miss by a lot on a plain job of two lengths.** README.md's figures for shortage
   and money are from jobs of 5 to 10 pieces, and don't carry over to larger quantities.
   - Order 39 x 1700 and 115 x 650, from a rack of 29 bars of 5000. Nine 650s are reported short. All
     of it fits: cut 10 bars into 2 x 1700 + 2 x 650, and 19 into 1 x 1700 + 5 x 650.
   - Order 390 x 1700 and 1290 x 650, from 290 bars of 5000, with 4800 on sale at 22.00. The page buys
     34 bars for 748.00. Twenty would do, for 440.00: cut 100 and 190 of the rack's bars as above, and
     each bought bar into 7 x 650. So it pays 70% more.
   - Order 18 x 1550 and 14 x 800, with an empty rack and 10 bars of 4000 available. One 800 is short,
     though 8 bars of 2 x 1550 + 1 x 800 and 2 of 1 x 1550 + 3 x 800 give everything. Of 1,500 jobs of
     two lengths that were built to just fit their bars, 36 were left short.
2. **A heading `Available`, with a capital, sets no limit, and nothing says so.** For 3 x 900 with
   `oak,1000,5,1` under that heading, TO BUY asks for 3 bars of the 1, and the exit code is 0. That's
   the harm that the column was added to prevent. Should such a heading be read, or refused?
3. **A row that's on the price list twice doubles the supplier's stock.** With `oak,1000,5,1` twice,
   as when a quote is pasted in again, 2 bars are bought. This belongs with NOTES.md's open question.
4. **README.md's lines for updating the rack replace a link, and not the file behind it.** If rack.csv
   is a symbolic link to a shared rack, it becomes a plain file, and the shared one still lists the
   bars that were cut.

### Also seen
Killing Python during a job gave a warning and a full page. Killing the runtime's helper process, which
starts Python, ended the program with no page and exit code 101, which README.md doesn't list.

## 2027-01-06, a second review, at 5bc41c3
Three more bugs, and more gaps for the owner to decide on. No page was seen to break a rule of
NOTES.md. The code is the same as in the review above. Examples use the default `--kerf` and `--keep`.

### What was tried
- 35 odd command lines, other locales and Python settings, the program moved or behind a link, pipes
  and empty files as input, the program piped into itself, and jobs interrupted or suspended.
- 150 jobs in a row on one rack of three materials, with `--kerf` and `--keep` changed each time, held
  to test/audit.py's rules. All passed.
- 4,000 jobs, each run again with another `--keep`, a wider blade, a row less in the rack, offcuts
  called bars, or its rows reversed or split. No such change cut more or paid less on over 4 of them.
- 4,000 jobs built from a known answer, in which pieces need particular offcuts or a few long bars.
  None was left short.
- 26,300 jobs searched for one bar that could plainly be left out or swapped for a cheaper one.
- Large racks: 50,000 offcuts, 5,000 materials that nobody ordered, and a row for each bar. Only the
  last was slow. So was one material with 100,000 orders, at 95 s.
- README.md's lines for updating the rack, with a typo, a job that's short, and an edit during a job.

### Bugs
README.md says that a plan needn't be the best. The first two are listed all the same, since the waste
can be seen on the page, and mended without moving any other cut.

**1. A dearer bar is bought for pieces that fit a cheaper one on the same list.** The orders are
6 x 1420, 2 x 1290, 1 x 1060, 6 x 710, 2 x 280 and 6 x 220. The rack has offcuts of 2210, 1780, 1780
and 1310. Bars of 2000 are on sale at 8.55, and of 2400 at 11.38, with no limits.

The page buys five bars of 2400, for 56.90. It cuts the last into 1 x 1420 + 2 x 280, which is 1989
with the blade, and so fits a bar of 2000. That makes 54.07, and less to pay comes before a remainder
to save. It's rare: 4 of the 26,300 jobs had it, at ordinary prices.

**2. A full bar from the rack is cut for a piece that fits what's left of a bought bar.** Order
4 x 2100, from a rack of 3 bars of 3000, with 5000 on sale at 25.00.

The page cuts one piece from each of the three bars, and one from the bought bar, of which it saves
2897. The cost is 11206 from 4 bars. The bought bar should give two pieces, which leaves a bar of 3000
whole, for the same 25.00 and a cost of 9706 from 3 bars. The program prints just that plan if the rack
has only 2 bars. It showed on 39 of 20,000 small jobs with a price list. It's like bug 1 of the review
above, but here the purchase is right, and it's the rack that's wasted.

**3. A rack with a row for each bar takes up to 75 times as long as the same rack in one row.** A
workshop that lists each bar with its own tag or bin has such a rack. It doesn't run out here, as it
does in bug 2 of the review above.

    awk 'BEGIN { print "material,length,quantity"
      for (i = 0; i < 10000; i++) print "steel," 100 + i * 37 % 2900 "," i % 10 + 1 }' > orders.csv
    { echo material,kind,length,count; yes steel,bar,6000,1 | head -20000; } > rack.csv

| Orders | Bars | In one row | In a row each |
|-|-|-|-|
| 2,000 | 4,000 | 0.5 s | 3.5 s |
| 5,000 | 10,000 | 0.6 s | 24 s |
| 10,000 | 20,000 | 1.3 s | 98 s |

The stock is the same, and so are the costs of the plans, so both should take seconds.

### For the owner to decide
Each of these is allowed by README.md or NOTES.md, or is usual for CSV or for a command, but each could
hurt a user.

1. **Ditto marks typed into a file make rows vanish, with no warning and exit code 0.** These orders
   give a page with the 900s and 800s alone. The 700s and 600s are neither cut nor under SHORT.

       material,length,quantity,note
       oak,900,2,rail
       oak,800,2,"
       oak,700,2,post
       oak,600,2,"

   By the rules of CSV, all that's between the two marks is one cell. In `label`, the only sign is a
   garbled label. In a rack's `bin` column, the lost rows are missing from the updated rack too.
   Should a cell with a line break in it be refused, or warned about?
2. **With two price lists, the first is dropped without a word.** For 6 x 900 and an empty rack,
   `--buy a.csv --buy b.csv`, with `oak,1000,5` in the first and `oak,1000,9` in the second, pays 54.00
   and not 30.00. Should both be read, or the second refused?
3. **A name that's spelled differently in the rack makes it buy what the workshop has.** With
   `Oak,bar,1000,50` in the rack, and `oak` in the orders and the price list, 6 x 900 buys six bars.
   Without `--buy`, SHORT would show the slip. With it, the exit code is 0, and nothing warns.
4. **README.md's lines for updating the rack can lose work in three ways.**
   - They empty page.txt even if the run fails. After one good job and one with a typo, the first saw
     list is gone, and so is the rack from which it could be made again.
   - They update the rack for a job that's short, print nothing, and end with exit code 0. Run them for
     6 x 900 from 5 bars of 1000, and then plan that job again with `--buy` before sawing. It buys six
     bars, where one is needed.
   - A row that's added to rack.csv while a job is being planned is lost when the job ends.
5. **A thousands separator in a length can pass as another order.** `oak,1.200,1` cuts a piece of
   1.2 mm. Under a heading with `label`, `oak,1,200,4` cuts 200 pieces of 1 mm, labelled "4".
