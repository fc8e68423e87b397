# together

Finds the products that shoppers buy together, in a hundred million receipts. It prints the frequent combinations with their exact counts, and the strongest suggestions of what accompanies what. The report is the same at any number of threads.

    stet build -o tmp/together
    tmp/together --min-support 2 <<END
    bread, butter, milk*2
    bread, butter
    bread, butter, jam
    chips, salsa*3, milk
    chips, salsa, chips
    milk, bread
    END

That prints:

    Receipts: 6
    Frequent: on at least 2

    Frequent combinations: 5
      receipts  products
             4  bread
             3  bread, butter
             3  milk
             2  bread, milk
             2  chips, salsa

    Strongest suggestions: 4
          lift  confidence    receipts  bought -> also bought
          3.00     100.00%           2  salsa -> chips
          3.00     100.00%           2  chips -> salsa
          1.50     100.00%           3  butter -> bread
          1.50      75.00%           3  bread -> butter

Butter isn't listed by itself, because a larger combination is on exactly the same receipts. *Confidence* is how often a receipt with the products on the left has the one on the right too. *Lift* is how many times more often that happens than chance would have it.

## Using it
`together [OPTIONS] [FILE]` reads the file, or standard input. Each line is a receipt, with commas between its products, which are names or codes. A product may be repeated or have a quantity after a `*`, and still counts once.

| Option | Default | Meaning |
|-|-|-|
| `-s`, `--min-support` | `0.1%` | How many receipts make a combination frequent: a number such as `500`, or a share of them all |
| `-c`, `--min-confidence` | `20%` | The least confidence for a suggestion |
| `-n`, `--top` | `20` | How many suggestions to print, highest lift first |
| `-j`, `--threads` | one for each core | The most threads to use |

A suggestion is one product of a listed combination, given the others, and needs a lift above 1. So that `chips -> salsa` isn't followed by `milk, chips -> salsa`, it also needs 1.1 times the confidence that it has in any listed combination with one given product fewer.

It exits with 1 for a bad receipt, 2 for a bad option or input that can't be read, and 3 if the report can't be written.

## Speed
These times are for files of 100 million receipts from slow/make_receipts.stet, with a billion purchases of 40,000 products. They were in the page cache. The machine had four Intel Xeon cores with AVX-512, and was shared, so at its busiest everything took up to twice as long.

| Products | File | Support | Combinations | Threads | Time | Memory |
|-|-:|-|-:|-:|-:|-:|
| barcodes | 14.6 GB | 0.1% | 42,043 | 4 | 3.8 s | 2.0 GB |
| barcodes | 14.6 GB | 0.1% | 42,043 | 1 | 14 s | 1.9 GB |
| barcodes | 14.6 GB | 0.02% | 2,036,478 | 4 | 6.7 s | 2.6 GB |
| barcodes | 14.6 GB | 0.01% | 10,853,295 | 4 | 12 s | 3.3 GB |
| short names | 8.5 GB | 0.1% | 42,202 | 4 | 2.7 s | 2.0 GB |
| short names | 8.5 GB | 0.02% | 2,038,920 | 4 | 5.5 s | 2.6 GB |

A file is quicker than a pipe, which takes 10 s and 3.2 GB for the first row. Names of over 15 bytes take longer to read, and a processor with only AVX2 takes about half as long again.

The frequent products' baskets, their frequent pairs and the combinations are all held in memory, and a lower support can make very many more of the last two.

## How it works
| In src/ | What it does |
|-|-|
| receipts, stretches | Read the input in batches, on all cores. A sample of a file says which products are worth listing |
| batch, names | Parse receipts, and number their products |
| tokens, memo | Recognize the names and quantities that have been seen before, in vectors |
| sorter, shelf, index | List the baskets of each frequent product, on shelves that fit in the cache |
| pairs, staples, sieve, lossy | Find the pairs that may be frequent, so that no other lists are intersected |
| crossing | Intersects each product's list with its partners', which gives bitmaps |
| search | Eclat, which grows larger combinations by intersecting their baskets |
| bitmaps, grid | Intersect bitmaps, and cut them down to a branch's own baskets so that they stay dense |
| agenda | Splits any branch that runs for long into jobs for other threads |
| combinations | Holds what's found, and puts it in order |
| suggestions, strength, thresholds | Choose and rank suggestions, and apply the options' limits, all in integers |
| report, main | The output and the command line |

## What's proved, and what's tested
These small parts are proved:
- The count that's worked out from `--min-support` admits exactly the counts that meet it, and never 0.
- Given a suggestion's counts, it passes the test of lift and confidence just when it beats chance and meets `--min-confidence`. It never passes if either side is on every receipt.
- Comparing lifts never ranks suggestions in a circle.

The rest is only tested, including the parsing, the counts, which combinations and suggestions are listed, and that threads don't change the report:
- The search and the suggestions are compared with a slow model of the rules, on generated shops. The search's jobs are also finished in random orders.
- The parser, the lists of baskets, the likely pairs and the intersections are each compared with a plain version, on generated input.
- test/threads.py runs the built program on 1 to 16 threads, on a file and on a pipe, and compares its combinations with a separate version's, in Python.
- `slow/hundred_million.py tmp/together` checks every combination's count in a hundred million receipts, which are 500 copies of a sample. It takes three minutes, 3 GB of memory and 8 GB of temporary files.

Indexes and arithmetic that aren't proved safe are checked at run time, apart from some sums in the hottest loops, whose comments say why they can't overflow.
