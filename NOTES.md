# Notes

## Open questions about the spec
None.

## Rules that must always hold
1. A receipt counts once toward a combination, however many of each product it has.
2. Every count is exact.
3. A frequent combination with no hidden product is left out only when a larger one in the report is on exactly the same receipts. No rare one is printed, and none is printed twice.
4. The report is the same, byte for byte, at any number of threads.
5. Every suggestion beats chance, and a weaker one never comes before a stronger one.
6. Receipts that can't all be read give an error, and never a report on part of them.
7. No suggestion is printed if a smaller listed combination inside its own suggests the same product about as well, by README.md's test of 1.1 times.
8. No suggestion that meets every condition is left out for a weaker one, or while there's room for it.
9. A section's combinations and suggestions are exactly those that the whole report has for its product, at the section's least count and with no limit on the suggestions before the product's are picked out.
10. Every partner's figures are exact, and no partner is left out for a weaker one, or while there's room for it.
11. A product's section is the same whatever else is named.
12. No hidden product is printed in the report.
13. Hiding changes no count, confidence or lift, and the lines that stay keep their order.
14. The report is as if the hidden products were off the receipts, with every receipt still counted. So `--hide` can add lines: if beer always comes with a deposit, `--hide deposit` lists `beer`, which makes suggestions as any other line does.
15. A section is printed whole and exact, or there's no report at all.
16. A section is refused just when it would list more than 2,000,000 combinations. That depends on neither the threads nor what else is named.
17. No suggestion is added or lost to save time.

## Other rules
- A receipt is a line, with commas between its products, and an optional quantity as in `milk*2`.
- A comma always ends a field, so `cheese*0,75` is cheese and a product called `75`.
- Refunds and zero quantities count, so `milk*-1` and `milk*0` both put milk on the receipt.
- A line with no products isn't a receipt. Empty fields, blanks around a name, CR LF and a byte-order mark at the start of the input are ignored.
- Names are compared byte for byte, so `Tea` and `tea` differ.
- A name is refused if it isn't UTF-8, starts with `"`, or has a control character, a direction mark or a byte-order mark in it. There's no way to put a comma in one.
- What follows a field's last `*` has to be a number, such as 2, 0.75 or -1. So a name with a star needs a quantity, as in `5* brandy*1`.
- Only the first bad line is reported.
- A file that's added to or overwritten during a run isn't refused, so its counts may be from a mix of versions, or from half a line.
- A large file may be read twice, if a sample of it missed a frequent product. What's added to a file meanwhile is left out, and one that becomes shorter gives an error.
- More than 4,294,967,295 receipts are refused, since baskets are numbered in 32 bits.
- A percentage has at most 8 decimals. A share of the receipts is rounded up, to at least one receipt.
- One product is a combination.
- A combination's products are listed best seller first, with ties by name. Combinations are listed commonest first, with ties by their products in that order.
- A suggestion names all of its listed combination, so that a buyer can find it in the list. With a bag on every receipt, it's `bag, chips -> salsa`.
- A suggestion's strength is its lift. Suggestions of equal lift keep the order of their combinations, and then of their suggested products.
- The test of 1.1 times compares the exact confidences. A suggestion that fails it takes none of the `--top` places.
- Lift and confidence are printed rounded down, so 100.00% means every time.
- `--threads` can only lower the number of threads.
- `--range` may be repeated, as `--about` and `--hide` may, and each use of any of them has to name a product.
- A line end in `--about` or `--hide` is a control character in a name, so it's refused. A byte-order mark is ignored at the start of a range file, but not in those options.
- The names are checked before any receipt is read, so a bad name is reported ahead of a bad receipt.
- If several products are both hidden and named, the message gives the one whose section would come first.
- A section's default least count is 5% of its product's receipts, rounded up, and at least 10. A share that's asked for has no such floor, even `-s 5%`.
- A bad name or a bad receipt is reported ahead of a section that's too large.
- A hidden product is never a partner, so rule 10 is about the others.
- Partners of equal lift are listed with the most receipts first, and then by name, byte for byte.
