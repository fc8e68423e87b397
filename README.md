# together

`together` tells a supermarket's buyers which products sell together more often than chance would have it. It reads anonymous receipts, and can get through a hundred million in seconds. It prints the frequent combinations with their exact counts, and the strongest suggestions of what accompanies what.

## Running it
Each line of the input is a receipt, with commas between its products. These commands, run in the project's folder, build the program, save six receipts, and report on what at least two of them have:

    stet build -o tmp/together
    cat > tmp/receipts.txt <<END
    bread, butter, milk*2
    bread, butter
    bread, butter, jam
    chips, salsa*3, milk
    chips, salsa, chips
    milk, bread
    END
    tmp/together --min-support 2 tmp/receipts.txt

The last one prints this:

    Receipts: 6
    Frequent: on at least 2

    Frequent combinations: 5
      receipts  products
             4  bread
             3  bread, butter
             3  milk
             2  bread, milk
             2  chips, salsa

    Strongest suggestions: 4
          lift  confidence    receipts  bought -> also bought
          3.00     100.00%           2  salsa -> chips
          3.00     100.00%           2  chips -> salsa
          1.50     100.00%           3  butter -> bread
          1.50      75.00%           3  bread -> butter

A product counts once for a receipt, even if it's repeated or has a quantity after a `*`. One product is a combination too, but butter isn't listed by itself, because a larger combination is on exactly the same receipts.

*Confidence* is how often a receipt with the products on the left has the one on the right too. *Lift* is how many times more often that happens than chance would have it.

## What's proved, and what's only tested
**It's only tested that every printed count is exact, that no combination is missing, and that the report is the same at any number of threads.** The tests compare whole reports with those of separate, plain versions of the program.

Parts of each stage are proved for every input. Each proof supposes that its stage was handed the right data, and says nothing of a run that stops early or never ends.
- **Reading.** A large file that doesn't change is divided so that each line is read once, and the keys by which names and quantities are remembered never mix up two of them. Within a batch of lines, a product that's kept track of gets just the receipts that have it, each once. The rest is only tested, such as splitting a line, refusing a bad one, choosing the products to keep track of and adding up the batches.
- **Searching.** The shortcuts that rule out rare pairs never rule out a frequent one, and pairs with one of the 128 best sellers are counted exactly. So are the receipts that two of the search's bitmaps share. A product's own search is skipped only if another has just the same receipts, and a branch is dropped as a duplicate only if the search's own figures show that it is one. It's only tested that those bitmaps and figures are the right ones.
- **Combinations.** Those that were found are listed once each, commonest first. One is left out only if a listed one has all of its products and more, with the same count. It's only tested that every such one is left out.
- **Suggestions.** In the whole report, each beats chance, meets `--min-confidence` and passes the test of 1.1 times below. They're in order of lift, and no place among the `--top` is left empty or goes to a weaker one than it should. The count for the products on the left, which confidence and lift depend on, is only tested. So are the order of equal lifts, and that none is repeated in place of another.
- **A named product's section.** Among the products that reach this stage, its partners are all found, with exact counts. They're in order of lift, and none is left out for a weaker one, or while there's room. A shortlist of its suggestions follows the whole report's rules, as if the section's combinations were the only ones. The rest is only tested, including its combinations, which suggestions are printed, and which sections are refused.
- **Hiding.** No hidden name is passed on to the search, every other frequent product is passed on with its own sales, and the number of receipts doesn't change. What that does to the printed report is only tested.
- **The least count.** A count reaches it just when it meets `--min-support`, or a section's default, and it's never 0. It's only tested that a share is taken of the right receipts.

Reading the options, passing data between the stages and printing the report, with its lifts and confidences, are only tested.

## Options
`tmp/together [OPTIONS] [FILE]` reads the file, or else standard input.

| Option | Default | Meaning |
|-|-|-|
| `-s`, `--min-support` | `0.1%` | How many receipts make a combination frequent: a number such as `500`, or a share of them all |
| `-c`, `--min-confidence` | `20%` | The least confidence for a suggestion |
| `-n`, `--top` | `20` | How many suggestions or partners to print, highest lift first |
| `--about` | | Report on just these products, with commas between them |
| `--range` | | The same, for a file with commas or line ends between its products |
| `--hide` | | Leave these products out of the report, with commas between them |
| `-j`, `--threads` | one for each core | The most threads to use |

`--about`, `--range` and `--hide` may be repeated, and their names follow a receipt's rules.

A suggestion is one product of a listed combination, given all of the others, and needs a lift above 1. So that `chips -> salsa` isn't followed by `milk, chips -> salsa`, it also has to pass *the test of 1.1 times*. It needs at least 1.1 times the confidence that its product has in every smaller listed combination inside its own. Any that has that product and at least one other counts, whether or not its own suggestion is printed.

| Exit code | Cause |
|-|-|
| 1 | A receipt is bad. |
| 2 | An option, a name or a range is bad or empty, a product is both named and hidden, the input can't be read, or a section is too large. |
| 3 | The report can't be written. |
| 141 | The pipe was closed, as after `head`. There's no message. |

### What goes with a named product
Most products sell too slowly to reach the whole report. Name them by `--about` or `--range`, and each gets a section of its own. Sections come in order of first mention, with those of `--about` first.

    tmp/together --about butter -s 2 tmp/receipts.txt

That prints this:

    Receipts: 6

    About: butter
    Sold: on 3
    Frequent: on at least 2

    Partners: 1
          lift  confidence    receipts  also bought
          1.50     100.00%           3  bread

    Frequent combinations: 1
      receipts  products
             3  bread, butter

    Strongest suggestions: 2
          lift  confidence    receipts  bought -> also bought
          1.50     100.00%           3  butter -> bread
          1.50      75.00%           3  bread -> butter

- **Frequent** is the section's own least count. Here a share in `--min-support` is of the product's own receipts. Without that option, the count is 5% of them, but at least 10.
- **Partners** are the other products that share at least that many receipts with it, at a lift above 1. Their confidence is the share of its receipts that have them, and `--min-confidence` doesn't apply.
- **Combinations** and **suggestions** are those with the product that the whole report would have at that least count, so their figures and the test of 1.1 times come from all of the receipts. `--top` applies to each section by itself.

**A section may have at most 2,000,000 combinations,** counted after hiding. If any would have more, there's no report, and the message names every such product, in the order of their sections. Raise `--min-support`, or leave those products out of the range. The usual cause is one customer's standing order: 52 weekly orders of 50 products, each missing in 2% of the weeks, make 143 million combinations.

### Hiding bags, deposits and coupons
`--hide` leaves out each combination, suggestion and partner that has a hidden product, in the whole report and in sections.

    tmp/together --hide bread -s 2 tmp/receipts.txt

That prints this:

    Receipts: 6
    Frequent: on at least 2

    Frequent combinations: 3
      receipts  products
             3  butter
             3  milk
             2  chips, salsa

    Strongest suggestions: 2
          lift  confidence    receipts  bought -> also bought
          3.00     100.00%           2  salsa -> chips
          3.00     100.00%           2  chips -> salsa

The other lines keep their figures and their order, and what's left out takes none of the `--top` places. A receipt with only hidden products still counts.

Products that always come with a hidden one are listed without it, so hiding a deposit doesn't hide the beer. Here butter gets a line of its own, since `bread, butter` no longer stands for it. Such a line makes suggestions as any other does.

## Warnings
- **Write quantities with a decimal point,** as in `cheese*0.75`. A comma always ends a field, so `cheese*0,75` is read as cheese and a product called `75`.
- **Use a finished file, and leave it alone until the run ends.** One that's added to or overwritten meanwhile isn't refused, and its counts may come from a mix of versions.
- **Check how names are spelled.** A named product that never sold gets empty tables and `Sold: on 0`. Hiding one does nothing, and there's no message.
- **Keep the whole report's support above the number of times that a standing order was placed.** Unlike a section, it has no limit, so such an order can swell it until the memory runs out.

## Time and memory
These times are for files of 100 million receipts from slow/make_receipts.stet, with a billion purchases of 40,000 products, in the page cache. The machine had four Intel Xeon cores with AVX-512. It was shared, so at its busiest everything took up to twice as long.

| Products | File | Support | Combinations | Threads | Time | Memory |
|-|-:|-|-:|-:|-:|-:|
| barcodes | 14.6 GB | 0.1% | 42,043 | 4 | 3.8 s | 2.0 GB |
| barcodes | 14.6 GB | 0.1% | 42,043 | 1 | 14 s | 1.9 GB |
| barcodes | 14.6 GB | 0.02% | 2,036,478 | 4 | 6.7 s | 2.6 GB |
| barcodes | 14.6 GB | 0.01% | 10,853,295 | 4 | 12 s | 3.3 GB |
| short names | 8.5 GB | 0.1% | 42,202 | 4 | 2.7 s | 2.0 GB |
| short names | 8.5 GB | 0.02% | 2,038,920 | 4 | 5.5 s | 2.6 GB |

A processor with only AVX2 takes about half as long again. These things cost more too:
- **A lower support** can make very many more pairs and combinations, which are all held in memory.
- **A pipe** takes 10 s and 3.2 GB for the first row, so name the file if you can.
- **Names of over 15 bytes** take longer to read, so use codes if you have them.
- **Every distinct name** takes 130 to 190 bytes, however rare it is, so leave receipt numbers out of the file.
- **A product that's on every receipt** can make a low support take three or four times as long, and so can a huge `--top`. Hide such a product, since hiding adds no time. With a bag on every receipt, `-s 0.01%` took 45 s, against 12 s with `--hide bag`. At the default support, a bag costs under a second.
- **A frequent combination of thousands of products** that also sell apart takes time by the cube of their number, and 5,000 take 23 s and 1 GB. So keep the support above the number of stocktakes among the receipts.

### Sections
These times are for the file of barcodes, on four threads, on a day when the first row above took 6.1 s.

| Named | Support | Time | Memory |
|-|-|-:|-:|
| one slow seller, on 3,492 receipts | default | 6.5 s | 2.9 GB |
| the 10 best sellers, and 490 spread evenly over the rest | default | 17 s | 3.2 GB |
| the 264 best sellers, and 236 spread ever more thinly over the rest | default | 24 s | 3.4 GB |
| the same, from a pipe | default | 33 s | 4.1 GB |
| the 500 best sellers | default | 24 s | 3.2 GB |
| the best seller, which then has 1.1 million combinations | 0.1% | 30 s | 3.7 GB |

The receipts are read once, however many products are named, so name them all in one run if the memory allows. Every section is held until the last is ready. So are the baskets of each product that reaches the lowest of their least counts, with about 7 KB more for each such product at this size.

A slow seller's least count is low, so large receipts that repeat can reach it. A `--min-support` above the number of repeats avoids these costs:

| Receipts | Named | Time | Memory |
|-|-|-:|-:|
| 52 weekly orders of 50 to 2,000 products | one of them, which is refused | 1.5 s for each | 0.4 GB |
| 100,000, and a year's daily order of 100 products | one that it had for ten days | under 0.1 s | 0.02 GB |
| a million, and 12 stocktakes of 40,000 products | a slow seller | 0.3 s | 0.12 GB |
| the same, but each stocktake misses 1% of the products | a slow seller | 15 s | 0.25 GB |
| 100 million, and 12 stocktakes of 40,000 products | a slow seller | 9 s | 2.5 GB |

**Some standing orders are slow, and there's no bound on their time.** They're long and wide ones, with several products missing each time, that come close to the test of 1.1 times. Of eight orders of 150 products a day for five years, each missing on 2% of the days, six took under a second, one took 3 s and one took 97 s. If a section is slow but `-n 0` makes it quick, look in its combinations for such an order. Then hide the products that it has only on some days, raise `--min-support` above that combination's count, or use a shorter period's receipts.

## For programmers
NOTES.md has the rules that must always hold, and the finer ones that this page leaves out. Each module in src/ begins by saying what it does.

| Stage | Modules |
|-|-|
| Read and parse the receipts | receipts, stretches, batch, names, tokens, memo |
| List each frequent product's baskets | sorter, shelf, index |
| Rule out the rare pairs | pairs, staples, sieve, lossy, marking |
| Intersect the lists | crossing, groups, grid, bitmaps |
| Run Eclat on all threads | search, agenda, combinations |
| Choose the suggestions | suggestions, subsets, strength, thresholds |
| Work out the named products' sections | range, sections, companions, partners, excerpts, capped, views, tally |
| Apply the test of 1.1 times in a section | rivals, doubts, choices, guesses, witnesses, leads, trials, prospects |
| Read the options and print the report | main, report |
| State terms and lemmas for the proofs | selection, proofs/ |

`stet prove` proves the claims, and `stet test --scripts` runs all but the last of these:
- Each module's tests are beside it. Most compare it with a plain version on generated input, and reading is also tried on a disk that fails. src/model.tests is a slow model of the rules, and src/plain_report.tests is a plain version of the whole report.
- The tests in src/command/ run the whole command on small shops, with a file for each topic.
- The scripts in test/ run the built program on 1 to 16 threads, and compare its reports with a separate version's in Python. They also bound the time and memory of standing orders, stocktakes and sections at the limit.
- `slow/hundred_million.py tmp/together` checks the whole report, `--hide` and a range on a hundred million receipts. It takes five or six minutes, 3 GB of memory and 8 GB of temporary files.

Some rules are checked at run time, and stop the program with no report if they're broken. A shelf gets only whole lines, and no more than fit. Renumbering never overwrites a list that it has yet to read. A root's mates are in order, and so are the products of a combination that a suggestion is compared with. A suggestion's or a partner's count isn't above either side's, and an excerpt lists no basket beyond its own. Indexes and arithmetic that aren't proved safe are checked too, apart from the hashes and the scanner's vectors, which are meant to wrap.
