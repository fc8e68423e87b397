# Reviews

## 2027-01-08, at "Describe --hide, and what's proved of it"
One bug, of time and memory. I saw no wrong count and no panic. Times are on four cores.

### Bug: monthly stocktakes make one slow seller's section take 8 minutes and 14 GB
The input is a million receipts of ten products each, and twelve that have the whole catalog:

    python3 - > tmp/stocktakes.txt <<END
    import random
    random.seed(1)
    names = [f"p{n}" for n in range(40_000)]
    weights = [1 / (n + 4) for n in range(len(names))]
    bought = random.choices(names, weights, k=10_000_000)
    for at in range(0, len(bought), 10): print(",".join(bought[at:at + 10]))
    for month in range(12): print(",".join(names))
    END
    tmp/main tmp/stocktakes.txt --about p39999

**The right answer** is a section of 39 combinations and 20 suggestions, in seconds. The options are the defaults, the input is a hundredth of the spec's size, and slow sellers are what `--about` is for. With `-n 0`, the same combinations take 0.2 s and 0.12 GB. The suggestions needn't be costly either: for each of the 40,000 products, a plain Python loop found a smaller combination that rules out the stocktakes' suggestion of it, in 8 s in all.

**The program** printed the section after 483 s, with 1,318 s of processor time and 14.1 GB. A catalog of 10,000 takes 1.6 s and 0.3 GB, and one of 20,000 takes 15 s and 2.9 GB. README.md names the case, but as "over a minute and 6 GB". `-s 13` avoids it, in 0.2 s.

### For the owner to decide
README.md or NOTES.md allows each of these. I reproduced them all, and each could mislead a buyer.
1. **`--hide` adds lines, which the ticket doesn't ask for.** With two receipts of `beer, deposit`, `--hide deposit` prints a new line, `beer`. On the 100 million with short names, hiding the deposit prints 35,079 combinations, where striking out leaves 30,646. A new suggestion comes second, and pushes an old one out of the top 20. This is NOTES.md's open question.
2. **A file that's overwritten during a run gives a mix of both versions, and exits with 0.** I got `aa, bb` on 4,607,519 receipts, where one version had it on 50 million and the other on none.
3. **Input that's cut short in a line is accepted.** A last line of `bread, but` counts for a product called `but`.
4. **Some ordinary text silently makes other products.** `cheese*0,75` and `ham*1,75` make `75` a product on two receipts. `beer 6*330` and `beer 6*500` both count as `beer 6`.
5. **`--hide` gives no warning when it misses.** `--hide bag` still prints `Bag`, and `bag` followed by a no-break or zero-width space. `--hide Tüte` still prints a `Tüte` whose `ü` is two characters. Apart from `Bag`, those look just like the hidden name.
6. **A bag on every receipt can triple the time,** where README.md says "several seconds more". The 100 million at `-s 0.01%` take 62 s, against 20 s with `-n 0` and 21 s with `--hide bag`. The default support is unaffected.

### Tried without finding a fault
- 21,000 random shops, byte for byte against a brute-force version that I wrote from README.md and NOTES.md. They mixed `--hide`, `--about`, supports, confidences, `--top`, threads, files and pipes. They had bundles, ties, stars in names, names of 1 to 57 characters, CR LF and byte-order marks.
- On 10 million receipts, `--hide` gives the same bytes as taking those products out of the input, at 1, 3 and 4 threads and from a pipe.
- On 100 million, `--hide` was no slower, for the whole report or a range of 500. Nor was it on a million whose strongest pairs all had a hidden coupon.
- Sections for all 40,001 products at once, and for a slow seller in a weekly order of up to 2,000 products. These were only timed. So was a range of about 180 with a huge `--top` at `-s 150` on a million receipts, which I stopped at 100 s. That whole report is 656 MB, and takes 17 s.
- Empty, bad, clashing and very long names, and the options' extremes.
- A link, a file that's replaced or shortened during a run, standard input after a header has been read, the report piped back in, gzip, UTF-16, bare CRs and a full disk.
