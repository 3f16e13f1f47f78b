# Notes

## Open questions
None.

## Rules that must always hold
1. A batch of moves is kept only if it raises modularity, compared exactly in integers.
2. Every title belongs to exactly one family at each level.
3. Families nest: titles that share a family also share every broader one.
4. Every family is connected: its titles reach each other by kept links that stay inside it.
5. The families and their numbering never depend on the number of threads, the order of the rows or `--since`.
6. No link is lost or miscounted: each is kept with its full count, or ignored for being below `--min-shared`. A file that can't be read exactly is refused.
7. A row is left out only if the user asked for that or is told of it, and a line of the links becomes part of another row only if the user is told.
8. Only kept links shape a family or count toward a bridge. So inputs with the same kept links have the same number of levels, the same modularities and bridges, and the same families for the linked titles, whatever their other rows.
9. No cell in any table starts with `=`, `+`, `-` or `@`, and every title can be got back exactly from its cell.
10. At each level, every title of either period is counted in exactly one flow, so the flows add up to every family's size, earlier and today.
11. No earlier family lives on ("was") in two families of one level, and none of today's was two earlier ones.
12. Links that are compared with their own table, at the same `--min-shared`, show every title as stayed, whatever it contains.

## Other rules
These are the ones that neither SPEC.md nor README.md gives.

### Reading
- Every cell of either file is trimmed of U+0009 to U+000D, U+0020, U+0085, U+00A0, U+1680, U+2000 to U+200A, U+2028, U+2029, U+202F, U+205F and U+3000. Every other rule sees the trimmed cell, even the guess at a header. A space outside a cell's quotes is refused.
- A byte-order mark in front of any row or cell is skipped, so exports without headers can be joined or sorted.
- Empty lines are skipped. A line of only spaces or commas is a bad row, though `--header yes` skips a first row of `,,`.
- Any three columns that make valid rows are taken for links, even a table of families with two levels.
- The first bad row stops the run, with its line number and no output. In the links, a quote in the middle of a cell is refused without reading the rest of the file. A cell that opens with a quote and never closes may be read into memory to the end.
- The notice of rows that span lines follows any notice of a header. It counts a skipped header too, and a row that makes no kept link.
- A change to either file while it's read is only noticed by its size or time. Renaming another file over it is harmless. A pipe can't be checked, nor can standard input that's partly read already.
- An option's number may be at most 2^63 - 1, which is above any link.

### Families and output
- After the first pass, a title is only looked at again if a neighbor has moved and is now in another group, and there are at most 32 passes. So `a,c,8` `e,d,5` `b,a,5` `d,b,4` leaves b with a, at a modularity of 0.2521, where b with d has 0.2717.
- Each level has higher modularity than the narrower one below it. With no kept links at all there's one level, whose modularity is shown as "-".
- A modularity that rounds to zero is shown as 0.0000. Other negative ones keep their sign.
- A level's families are numbered from 1: by parent, then largest first, then by first title in byte order.
- Listing every pair both ways gives the same families, if any N is doubled too.
- The report counts an ignored pair once. A row with a count of 0, or of a title with itself, is never counted as an ignored link.
- Bridges are ranked by what they share with the other family. A title that shares equally with several families bridges to the lowest-numbered.
- Titles that tie in a list go in byte order. A table's rows are ordered by the titles as they were read, without the apostrophes that it adds.
- The report replaces a title's control characters with U+FFFD.

### The earlier table
- It's read whole, and checked before the links are read. So if both are bad, only the table's fault is reported.
- It may be a named pipe, but not `-`.
- Its header is in lower case, with its levels in order. A file that's empty, or has only empty lines, lacks its header at line 1.
- A title has to be UTF-8, and is trimmed both before and after it loses one apostrophe, so `' Cook` is Cook. If that leaves it blank or repeated, the table is refused, even one that an older version of this program wrote. A repeated title is reported where its second row starts.
- A family's number is written in digits alone. Zeros in front don't count, so `007` is family 7.
