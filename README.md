# together

Finds the products that shoppers buy together, in a hundred million receipts. It prints the frequent combinations with their exact counts, and the strongest suggestions of what accompanies what. The report is the same at any number of threads.

    stet build -o tmp/together
    tmp/together --min-support 2 <<END
    bread, butter, milk*2
    bread, butter
    bread, butter, jam
    chips, salsa*3, milk
    chips, salsa, chips
    milk, bread
    END

That prints:

    Receipts: 6
    Frequent: on at least 2

    Frequent combinations: 5
      receipts  products
             4  bread
             3  bread, butter
             3  milk
             2  bread, milk
             2  chips, salsa

    Strongest suggestions: 4
          lift  confidence    receipts  bought -> also bought
          3.00     100.00%           2  salsa -> chips
          3.00     100.00%           2  chips -> salsa
          1.50     100.00%           3  butter -> bread
          1.50      75.00%           3  bread -> butter

Butter isn't listed by itself, because a larger combination is on exactly the same receipts. *Confidence* is how often a receipt with the products on the left has the one on the right too. *Lift* is how many times more often that happens than chance would have it.

## Using it
`together [OPTIONS] [FILE]` reads the file, or standard input. Each line is a receipt, with commas between its products, which are names or codes. A product may be repeated or have a quantity after a `*`, and still counts once.

**Quantities need a decimal point,** as in `cheese*0.75`. A comma always ends a field, so `cheese*0,75` is read as cheese and a product called `75`.

**Only trust the counts for a finished file that's left alone until the run ends.** One that's added to or overwritten meanwhile isn't refused.

| Option | Default | Meaning |
|-|-|-|
| `--about` | | Report on just these products, with commas between them |
| `--range` | | The same, for the products that a file names |
| `--hide` | | Leave these products out of the report, with commas between them |
| `-s`, `--min-support` | `0.1%` | How many receipts make a combination frequent: a number such as `500`, or a share of them all |
| `-c`, `--min-confidence` | `20%` | The least confidence for a suggestion |
| `-n`, `--top` | `20` | How many suggestions or partners to print, highest lift first |
| `-j`, `--threads` | one for each core | The most threads to use |

A suggestion is one product of a listed combination, given the others, and needs a lift above 1. So that `chips -> salsa` isn't followed by `milk, chips -> salsa`, it also needs at least 1.1 times the confidence that its product has in every smaller listed combination inside its own, however many products smaller. One counts if it has that product and at least one other, whether or not its own suggestion is printed.

It exits with 1 for a bad receipt, 2 for a bad option, a bad or empty range, input that can't be read or a section that's too large, and 3 if the report can't be written. A closed pipe, as after `| head`, ends it quietly with 141.

## What goes with each product in a range
Most products sell too slowly to reach the report above. Name them by `--about NAMES`, or by `--range FILE` with commas or line ends between them, and each gets a section of its own. Both options may be repeated, and follow a receipt's rules for names. Sections come in order of first mention, with those of `--about` first. For the receipts above, `together --about butter -s 2` prints:

    Receipts: 6

    About: butter
    Sold: on 3
    Frequent: on at least 2

    Partners: 1
          lift  confidence    receipts  also bought
          1.50     100.00%           3  bread

    Frequent combinations: 1
      receipts  products
             3  bread, butter

    Strongest suggestions: 2
          lift  confidence    receipts  bought -> also bought
          1.50     100.00%           3  butter -> bread
          1.50      75.00%           3  bread -> butter

- **Frequent** is the section's own least count. Here a share in `--min-support` is of the product's own receipts, and the default is 5% of them, but at least 10.
- **Partners** are the other products that share at least that many receipts with it, at a lift above 1. Their confidence is the share of its receipts that have them, and `--min-confidence` doesn't apply.
- **Combinations** and **suggestions** are those with the product that the whole report would have at that least count. `--top` applies to each section by itself.

Every figure comes from all of the receipts, and so does the test of 1.1 times. A product that never sold gets empty tables, so `Sold: on 0` may mean that its name is misspelled.

**A section may have at most 2,000,000 combinations,** at any support. That's the number in its heading, so after hiding. If any would have more, there's no report, and it exits with 2. The message names every such product, in the order of their sections. A higher `--min-support` gives fewer, or you can leave those products out of the range. The usual cause is one customer's standing order: 52 weekly orders of 50 products, each missing in 2% of the weeks, make 143 million combinations.

**The whole report has no such limit, and a standing order can swell it too,** until the memory runs out. So keep its support above the number of times that the order was placed.

## Hiding bags, deposits and coupons
`--hide NAMES` leaves out each combination, suggestion and partner that has one of those products, in the whole report and in sections. It takes names as `--about` does, and may be repeated. For the receipts above, `together --hide bread -s 2` prints:

    Receipts: 6
    Frequent: on at least 2

    Frequent combinations: 3
      receipts  products
             3  butter
             3  milk
             2  chips, salsa

    Strongest suggestions: 2
          lift  confidence    receipts  bought -> also bought
          3.00     100.00%           2  salsa -> chips
          3.00     100.00%           2  chips -> salsa

- The other lines keep their figures and their order, and what's left out takes none of the `--top` places. A receipt with only hidden products still counts.
- **Products that always come with a hidden one are listed without it.** Here butter gets a line of its own, since `bread, butter` no longer stands for it. So hiding a deposit doesn't hide the beer. Such a combination makes suggestions as any other does.
- Hiding a product that never sold does nothing, so a misspelled name isn't reported.
- It exits with 2, before any receipt is read, for a bad name, a `--hide` with no name, or a hidden product that `--about` or `--range` names too.

## Speed
These times are for files of 100 million receipts from slow/make_receipts.stet, with a billion purchases of 40,000 products. They were in the page cache. The machine had four Intel Xeon cores with AVX-512, and was shared, so at its busiest everything took up to twice as long.

| Products | File | Support | Combinations | Threads | Time | Memory |
|-|-:|-|-:|-:|-:|-:|
| barcodes | 14.6 GB | 0.1% | 42,043 | 4 | 3.8 s | 2.0 GB |
| barcodes | 14.6 GB | 0.1% | 42,043 | 1 | 14 s | 1.9 GB |
| barcodes | 14.6 GB | 0.02% | 2,036,478 | 4 | 6.7 s | 2.6 GB |
| barcodes | 14.6 GB | 0.01% | 10,853,295 | 4 | 12 s | 3.3 GB |
| short names | 8.5 GB | 0.1% | 42,202 | 4 | 2.7 s | 2.0 GB |
| short names | 8.5 GB | 0.02% | 2,038,920 | 4 | 5.5 s | 2.6 GB |

**A product that's on every receipt can make a low support take three or four times as long, so `--hide` it.** With a bag on each of 100 million receipts, `-s 0.01%` took 45 s, against 12 s with `--hide bag`. The strongest pairs then rule out none of the millions of combinations' suggestions, and a huge `--top` does the same. At the default support, a bag costs under a second.

Hidden products are left out before the search, so a run with `--hide` takes about as long, or less.

A file is quicker than a pipe, which takes 10 s and 3.2 GB for the first row. Names of over 15 bytes take longer to read, and a processor with only AVX2 takes about half as long again.

The frequent products' baskets, their frequent pairs and the combinations are all held in memory, and a lower support can make very many more of the last two. Two kinds of input cost far more than their size suggests:
- Every distinct name takes 130 to 190 bytes, however rare it is, so leave receipt numbers out of the file.
- A frequent combination of thousands of products has millions of frequent pairs. If those products also sell apart, the time goes up with the cube of their number: 5,000 take 23 s and 1 GB. So keep the support above the number of stocktakes among the receipts.

### A range
These are for the file of barcodes, on four threads, on a day when the first row above took 6.1 s. The receipts are read once, however many products are named.

| Named | Support | Time | Memory |
|-|-|-:|-:|
| one slow seller, on 3,492 receipts | default | 6.5 s | 2.9 GB |
| the 10 best sellers, and 490 spread evenly over the rest | default | 17 s | 3.2 GB |
| the 264 best sellers, and 236 spread ever more thinly over the rest | default | 24 s | 3.4 GB |
| the same, from a pipe | default | 33 s | 4.1 GB |
| the 500 best sellers | default | 24 s | 3.2 GB |
| the best seller, which then has 1.1 million combinations | 0.1% | 30 s | 3.7 GB |

Every section is held in memory until the last is ready. So are the baskets of each product that reaches the lowest of their least counts, with about 7 KB more for each such product at this size.

A slow seller's least count is low, so large receipts that repeat can reach it:

| Receipts | Named | Time | Memory |
|-|-|-:|-:|
| 52 weekly orders of 50 to 2,000 products | one of them, which is refused | 1.5 s for each | 0.4 GB |
| 100,000, and a year's daily order of 100 products | one that it had for ten days | under 0.1 s | 0.02 GB |
| a million, and 12 stocktakes of 40,000 products | a slow seller | 0.3 s | 0.12 GB |
| the same, but each stocktake misses 1% of the products | a slow seller | 15 s | 0.25 GB |
| 100 million, and 12 stocktakes of 40,000 products | a slow seller | 9 s | 2.5 GB |

**Some standing orders are still slow,** since no suggestion is ever guessed at. They're long and wide ones, with several products missing each time, where the best choice of their products comes close to the test of 1.1 times. Of eight orders of 150 products a day for five years, each missing on 2% of the days, six took under a second, one took 3 s and one took 97 s. There's no bound on that. If a section is slow but `-n 0` makes it quick, look in its combinations for such an order. Then `--hide` the products that it has only on some days, raise `--min-support` above that combination's count, or use a shorter period's receipts.

## How it works
| In src/ | What it does |
|-|-|
| receipts, stretches | Read the input in batches, on all cores. A sample of a file says which products are worth listing |
| batch, names | Parse receipts, and number their products |
| tokens, memo | Recognize the names and quantities that have been seen before, in vectors |
| sorter, shelf, index | List the baskets of each frequent product that isn't hidden, on shelves that fit in the cache |
| pairs, staples, sieve, lossy | Find the pairs that may be frequent, so that no other lists are intersected |
| crossing | Intersects each product's list with its partners', which gives bitmaps |
| search | Eclat, which grows larger combinations by intersecting their baskets |
| bitmaps, grid | Intersect bitmaps, and cut them down to a branch's own baskets so that they stay dense |
| agenda | Splits any branch that runs for long into jobs for other threads |
| combinations | Holds what's found, and puts it in order |
| suggestions, strength, thresholds | Choose and rank suggestions, and apply the options' limits, all in integers |
| subsets | Finds the listed combinations that are inside another, without trying every subset |
| range, sections | Read the named and hidden products, and work out the named ones' sections together |
| partners | Counts what every product shares with the named ones, 64 at a time, and ranks their partners |
| excerpts | Runs the search on just the receipts that have a named product, and refuses a section that's too large |
| views, tally | Count sets of products among all of the receipts, for what a section's own can't tell |
| rivals | Applies the test of 1.1 times for the smaller combinations that lack the named product |
| prospects | Rules out the products of a standing order that can't help such a combination to do as well |
| witnesses | Finds a product's longest receipts, which usually show such a combination inside a stocktake |
| report, main | The output and the command line |
| selection, proofs/ | Terms and lemmas for the proofs, which are never compiled |

## What's proved, and what's tested
**That every printed count is exact, that no combination is missing and that threads change nothing are only tested.** The proofs cover parts of each stage, for every input. Each supposes that its stage was handed the right data, and says nothing of a run that stops early. Passing the data between stages is only tested. So are reading the options and printing the report, with its lifts and confidences.

| Stage | Proved | Only tested |
|-|-|-|
| Reading | A large file is divided so that each line is read once, at any number of threads, as long as the file doesn't change | Sharing the pieces among threads and joining them, the sample that picks which products to keep track of, pipes and small files |
| Parsing | The keys by which names and quantities are remembered never mix up two of them | The rest, such as splitting a line, refusing a bad one and looking up a name |
| Each product's receipts | Within a batch of lines, a product that's kept track of gets just the receipts that have it, each once, and its sales go up by that many | Adding up the batches, ranking the products, and matching each name to its own receipts |
| Pairs | The shortcuts that rule out rare pairs never rule out a frequent one. Counts of pairs with one of the 128 best sellers are exact | That the shortcuts finish, that they rule out most rare pairs, and their memory as a whole |
| Counting | The search counts exactly how many receipts two bitmaps share, and cutting them down keeps just the chosen receipts | Making the first bitmaps from the products' receipts |
| Search | A product's own search is skipped only if another product has just the same receipts. A branch is dropped as a duplicate, or takes in a product at once, only if the search's own counts or bitmaps show that a product is on all of its receipts | That those counts and bitmaps are the right ones, that the search finds every combination that should be listed and no other, and sharing it among threads |
| Order | The combinations that were found are listed once each, commonest first, in whatever order they were found. One is left out only if a listed one has all of its products and more, with the same count | That every combination with such a larger one is left out |
| The whole report's suggestions | Each beats chance, meets `--min-confidence` and passes the test of 1.1 times. None is a longer version of another that comes true at least as often. They're in order of lift, and no place among the `--top` is left empty, or goes to a weaker suggestion than it should | The order of equal lifts, that none is repeated in place of another, and the count for the products on the left, which confidence and lift depend on |
| A section's partners | Among the products that are passed on, each that shares the least count with the named one is found, with exact counts, whatever else is named. Those with a lift above 1 are in order of lift, and none is left out for a weaker one, or while there's room | That every possible partner is passed on, the order of equal lifts, and matching the names to their sections |
| A section's combinations and suggestions | Only a shortlist of suggestions is proved. It meets the whole report's rules, as if the section's combinations were the only ones | That they're the whole report's, whatever else is named. That includes their counts, the test of 1.1 times against combinations without the named product with its shortcuts for standing orders and stocktakes, and picking the printed suggestions from the shortlist. So is refusing just the sections that are too large |
| Hiding | No hidden name is passed on to the search or the report. Every other frequent product's is, with its own sales. The number of receipts and the least count don't change | That the printed report has no hidden product, keeps the other lines' figures and order, and lists what always comes with a hidden product |
| The least count | A count reaches it just when it meets `--min-support`, or a section's default. It's never 0 | That a share is taken of the right receipts: all of them, or the named product's |

These are the main tests:
- Whole reports are compared byte for byte with a plain version's, on generated shops of up to 330 products, which reach the sieve and the lossy counts.
- Sections are compared byte for byte with the rows that are picked out of that plain version's whole report. The search for a smaller combination that does as well is compared with trying every subset. The same shops are tried with a small limit on combinations, which has to refuse just the sections that pass it.
- Both are also compared with products hidden, which the plain version takes out only after its search. Where no product depends on the hidden one, the report is compared with the unhidden one, with its lines struck out.
- The search, the suggestions and that plain version are compared with a slow model of the rules, on small shops. For the suggestions, some of those have bag, deposit and offer lines. The search's jobs are also finished in random orders.
- The parser, the lists of baskets, the likely pairs and the intersections are each compared with a plain version, on generated input. Reading is also tried on a disk that fails.
- test/threads.py runs the built program on 1 to 16 threads, on a file and on a pipe, with up to a million receipts. It compares the whole report with a separate version's, in Python. test/sections.py does the same for ranges, and both try `--hide`.
- test/large_sections.py tries sections of exactly 2,000,000 combinations and of one more. test/standing_orders.py tries orders whose suggestion is decided by one receipt, and test/stocktakes.py compares stocktakes' sections with a separate version's. All three limit the time and the memory.
- `slow/hundred_million.py tmp/together` checks the whole report, with and without `--hide`, and a range on a hundred million receipts, which are 500 copies of a sample. It takes five or six minutes, 3 GB of memory and 8 GB of temporary files.

Some rules are checked at run time, and stop the program with no report if they're broken: a shelf gets only whole lines, and no more than fit; renumbering never overwrites a list that it has yet to read; a product's partners are in order, and so are the products of a combination that a suggestion is compared with; a suggestion's or a partner's count isn't above either side's; and an excerpt lists no basket beyond its own. Indexes and arithmetic that aren't proved safe are checked too, apart from the hashes and the scanner's vectors, which are meant to wrap.
