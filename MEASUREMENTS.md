# Measurements
These figures say how good the search's plans are. README.md has the program's limits.

## Batches of a few lengths
slow/batch_figures.py measures jobs with 100 to 999 pieces of each length, which are built from a
known plan of tightly filled bars. For each row below, 1,000 jobs had just that plan's bars in the
rack, and another 1,000 had to buy 20 to 100 of them. A better plan than the known one may exist, so
the true misses in money may be larger.

| Lengths | Jobs left short, and by how much of their length | Jobs that paid more than the known plan |
|-|-|-|
| 2 | none | none |
| 3 | 5.4%, by 0.9% on average and 2.8% at most | 15.4%, by 7.5% on average and 50.0% at most |
| 4 | 7.6%, by 0.5% on average and 5.1% at most | 17.1%, by 4.4% on average and 25.0% at most |
| 5 | 4.6%, by 0.3% on average and 2.0% at most | 9.2%, by 3.5% on average and 18.8% at most |

## Jobs of many lengths
On random jobs of 5 to 60 lengths, the search's plans cost 2% to 7% less than the old module's on
average, and took about a tenth of a second or less for each material. With thousands of lengths in
one material the gain is slight, and 20,000 take a few seconds. The same number spread over 100
materials takes half a minute. A material that's bought takes two or three times as long to plan, or
more if thousands of lengths are on sale.
