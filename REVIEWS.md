# Reviews

## 2027-01-08, at "Describe --hide, and what's proved of it"
One bug, of time and memory. I saw no wrong count and no panic. Times are on four cores.

### Bug: monthly stocktakes make one slow seller's section take 8 minutes and 14 GB
The input is a million receipts of ten products each, and twelve that have the whole catalog:

    python3 - > tmp/stocktakes.txt <<END
    import random
    random.seed(1)
    names = [f"p{n}" for n in range(40_000)]
    weights = [1 / (n + 4) for n in range(len(names))]
    bought = random.choices(names, weights, k=10_000_000)
    for at in range(0, len(bought), 10): print(",".join(bought[at:at + 10]))
    for month in range(12): print(",".join(names))
    END
    tmp/main tmp/stocktakes.txt --about p39999

**The right answer** is a section of 39 combinations and 20 suggestions, in seconds. The options are the defaults, the input is a hundredth of the spec's size, and slow sellers are what `--about` is for. With `-n 0`, the same combinations take 0.2 s and 0.12 GB. The suggestions needn't be costly either: for each of the 40,000 products, a plain Python loop found a smaller combination that rules out the stocktakes' suggestion of it, in 8 s in all.

**The program** printed the section after 483 s, with 1,318 s of processor time and 14.1 GB. A catalog of 10,000 takes 1.6 s and 0.3 GB, and one of 20,000 takes 15 s and 2.9 GB. README.md names the case, but as "over a minute and 6 GB". `-s 13` avoids it, in 0.2 s.

### For the owner to decide
README.md or NOTES.md allows each of these. I reproduced them all, and each could mislead a buyer.
1. **`--hide` adds lines, which the ticket doesn't ask for.** With two receipts of `beer, deposit`, `--hide deposit` prints a new line, `beer`. On the 100 million with short names, hiding the deposit prints 35,079 combinations, where striking out leaves 30,646. A new suggestion comes second, and pushes an old one out of the top 20. This is NOTES.md's open question.
2. **A file that's overwritten during a run gives a mix of both versions, and exits with 0.** I got `aa, bb` on 4,607,519 receipts, where one version had it on 50 million and the other on none.
3. **Input that's cut short in a line is accepted.** A last line of `bread, but` counts for a product called `but`.
4. **Some ordinary text silently makes other products.** `cheese*0,75` and `ham*1,75` make `75` a product on two receipts. `beer 6*330` and `beer 6*500` both count as `beer 6`.
5. **`--hide` gives no warning when it misses.** `--hide bag` still prints `Bag`, and `bag` followed by a no-break or zero-width space. `--hide Tüte` still prints a `Tüte` whose `ü` is two characters. Apart from `Bag`, those look just like the hidden name.
6. **A bag on every receipt can triple the time,** where README.md says "several seconds more". The 100 million at `-s 0.01%` take 62 s, against 20 s with `-n 0` and 21 s with `--hide bag`. The default support is unaffected.

### Tried without finding a fault
- 21,000 random shops, byte for byte against a brute-force version that I wrote from README.md and NOTES.md. They mixed `--hide`, `--about`, supports, confidences, `--top`, threads, files and pipes. They had bundles, ties, stars in names, names of 1 to 57 characters, CR LF and byte-order marks.
- On 10 million receipts, `--hide` gives the same bytes as taking those products out of the input, at 1, 3 and 4 threads and from a pipe.
- On 100 million, `--hide` was no slower, for the whole report or a range of 500. Nor was it on a million whose strongest pairs all had a hidden coupon.
- Sections for all 40,001 products at once, and for a slow seller in a weekly order of up to 2,000 products. These were only timed. So was a range of about 180 with a huge `--top` at `-s 150` on a million receipts, which I stopped at 100 s. That whole report is 656 MB, and takes 17 s.
- Empty, bad, clashing and very long names, and the options' extremes.
- A link, a file that's replaced or shortened during a run, standard input after a header has been read, the report piped back in, gzip, UTF-16, bare CRs and a full disk.

## 2027-01-08, a second review of the same code
One more bug, of time. I saw no wrong count and no panic. The first review's bug and gaps are still open, and I didn't repeat them.

### Bug: a canteen's daily order keeps one section running for over 25 minutes
The input is 5 MB. It has 100,000 ordinary receipts, and a year of one customer's daily order of 100 products, each missing on 2% of the days. Most days it has cream, and for ten days turkey too:

    python3 - > tmp/canteen.txt <<END
    import random
    random.seed(1)
    names = [f"p{n}" for n in range(1000)]
    for _ in range(100_000): print(",".join(random.choices(names, k=10)))
    for day in range(365):
        order = [name for name in names[:100] if random.random() > 0.02]
        if day < 10 or random.random() < 0.8: order.append("cream")
        if day < 10: order.append("turkey")
        print(",".join(order))
    END
    tmp/main tmp/canteen.txt --about turkey

**The right answer** is a section of 20 partners, one combination of 85 products and no suggestions, in seconds. The options are the defaults, there's no stocktake, and nothing in README.md warns of this case. Python settled all 85 possible suggestions in under a second:
- Turkey's has a confidence of 10 in 66, which is under 20%.
- Cream's fails the test of 1.1 times. The 22 products numbered 2, 3, 4, 5, 10, 18, 24, 29, 40, 41, 42, 46, 50, 51, 54, 61, 63, 73, 82, 87, 91 and 93 are on 237 receipts, and 216 of those have cream, which is 91.1%.
- Each of the other 83 fails that test too.

**The program** had printed nothing when I stopped it at 25 minutes, after 1,276 s of processor time on one core, in 15 MB. With `-n 0` or `--hide cream` it takes under 0.1 s. It isn't one unlucky input: seeds 3, 5 and 7 were stopped at 25 minutes too, seed 6 took 79 s of processor time, and seeds 2, 4 and 8 took under 8 s. Python settled cream's suggestion in under 5 s for each of the eight.

### For the owner to decide
**One customer's weekly order can make a section too large to print, with no warning.** These 52 receipts have 50 products, each missing in 2% of the weeks:

    python3 - > tmp/weekly.txt <<END
    import random
    random.seed(1)
    for week in range(52): print(",".join(["saffron"] + [f"p{n}" for n in range(50) if random.random() > 0.02]))
    END
    tmp/main tmp/weekly.txt --about saffron

I stopped that at 12 GB, after 41 s. It's the same among a million other receipts, whose whole report takes 0.14 s. SPEC.md does ask for all of the section's 143 million combinations, so I don't call it a bug. But README.md warns only of a lower support and of stocktakes, and this is at the defaults. Since no section is printed until all are ready, one such product would cost a buyer the whole range's report, and nothing says which it was.

### Tried without finding a fault
- Files of 1 to 2 million receipts, byte for byte against a separate version that I wrote in C++, from a file and from a pipe. That covered whole reports and ranges of 40, so sections are now checked on a large input. They had stores with their own best sellers, households that repeat their purchases, runs of 140,000 blank lines, weights, names of up to 76 bytes, and 400,000 products at `-s 3`.
- 382 random shops' sections against that version, with standing orders of 8 to 13 products, repeated receipts, `--hide`, and till lines such as `total`, `vat` and `card`. It was too slow for 21 more, and for a million receipts with till lines unless `total` and `bag` were hidden.
- A range of 504 on 10 million receipts with till lines, sections at `-s 1`, and files of 300 to 3,000 receipts. These were only timed.
- The code for processors without AVX-512, under valgrind, which gave the same bytes for three whole reports and a range.
- A pipe that trickles, with a byte-order mark split between writes, a socket, and input and output that are non-blocking, or closed.
- The number of the first bad line in a file of millions, at 1 and 4 threads and from a pipe.
- Names that start with a dash or aren't UTF-8, a folder as the input or the range, and mistyped or missing values of options.
