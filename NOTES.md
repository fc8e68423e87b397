# Notes

## Open questions about the spec
None.

## Rules that must always hold
1. A receipt counts once toward a combination, however many of each product it has.
2. Every count is exact.
3. A frequent combination with no hidden product is left out only when a larger one in the report is on exactly the same receipts. No rare one is printed, and none is printed twice.
4. The report is the same, byte for byte, at any number of threads.
5. Every suggestion beats chance, and a weaker one never comes before a stronger one.
6. Receipts that can't all be read give an error, and never a report on part of them.
7. No suggestion is printed if a smaller listed combination inside its own suggests the same product about as well, by README.md's test of 1.1 times.
8. No suggestion that meets every condition is left out for a weaker one, or while there's room for it. None is added or lost to save time.
9. A section's combinations and suggestions are exactly those that the whole report has for its product, at the section's least count and with no limit on the suggestions before the product's are picked out.
10. Every partner's figures are exact, and no partner that isn't hidden is left out for a weaker one, or while there's room for it.
11. A product's section, and whether it's refused, depends on neither the threads nor what else is named.
12. The report is as if the hidden products were off the receipts, with every receipt still counted. So none of them is printed, no count, confidence or lift changes, and the lines that stay keep their order, though others may be added.
13. A section is printed whole and exact, or there's no report at all. It's refused just when it would list more than 2,000,000 combinations.

## Other rules
### Receipts and names
- Refunds and zero quantities count, so `milk*-1` and `milk*0` both put milk on the receipt.
- What follows a field's last `*` has to be a number, such as 2, 0.75 or -1, and is never part of the name. So a name with a star needs a quantity, as in `5* brandy*1`.
- A line with no products isn't a receipt. Empty fields, blanks around a name and CR LF are ignored. So is a byte-order mark at the start of the input or of a range file, but not in an option.
- Names are compared byte for byte, so `Tea` and `tea` differ.
- A name is refused if it isn't UTF-8, starts with `"`, or has a control character, a direction mark or a byte-order mark in it. A line end in `--about` or `--hide` is such a control character.
- The last line needs no line end, so input that's cut short in a line is accepted.
- A large file is read twice if a sample of it missed a frequent product. What's added to it meanwhile is left out, and if it becomes shorter, that's an error.
- More than 4,294,967,295 receipts are refused.

### Options and errors
- A percentage has at most 8 decimals. A share of the receipts is rounded up, to at least one receipt.
- `--threads` can only lower the number of threads.
- Each use of `--about`, `--range` or `--hide` has to name a product.
- The options' names are checked before any receipt is read, and a bad receipt is reported ahead of a section that's too large. Only the first bad line is reported.
- If several products are both hidden and named, the message gives the one whose section would come first.

### The report
- A combination's products are listed best seller first, with ties by name. Combinations are listed commonest first, with ties by their products in that order.
- Suggestions of equal lift keep the order of their combinations, and then of their suggested products.
- Partners of equal lift are listed with the most receipts first, and then by name, byte for byte.
- The test of 1.1 times compares the exact confidences. A suggestion that fails it takes none of the `--top` places.
- Lift and confidence are printed rounded down, so 100.00% means every time.
