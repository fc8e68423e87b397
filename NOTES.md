# Notes

## Open questions about the spec
- **What does a file of receipts look like?** The spec doesn't say. Here it's a line for each receipt, with commas between products, and an optional quantity as in `milk*2`.
- **Does a refund or a voided line count?** The spec says "whatever the quantities", so `milk*-1` and `milk*0` both put milk on the receipt.
- **Is one product a combination?** Here it is, so that nothing frequent is left out.
- **What makes a suggestion strong?** Here it's lift: how many times more often the products sell together than chance would have them.

## Rules that must always hold
1. A receipt counts once toward a combination, however many of each product it has.
2. Every count is exact.
3. A frequent combination is left out only when a larger one is on exactly the same receipts. No rare one is printed, and none is printed twice.
4. The report is the same, byte for byte, at any number of threads.
5. Every suggestion beats chance, and a weaker one never comes before a stronger one.
6. Receipts that can't all be read give an error, and never a report on part of them.
