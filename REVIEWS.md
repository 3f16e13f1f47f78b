# Reviews

Each review describes the program at its commit. Since then, the bug and gaps 7 and 8 have been mended, README.md gives gaps 1, 9 and 11 as limits, and the owner has settled the rest as the program behaves.

## 2027-01-08, at 0f24fd6

### Bug: an ignored link changes other titles' families and bridges

**Input.** A chain of 64 titles, and then the same with one more link, which is below `--min-shared`:

    seq 63 | awk '{ print "Job " $1 ",Job " $1+1 ",5" }' > tmp/chain.csv
    tmp/main tmp/chain.csv --min-shared 2 --csv families > tmp/last.csv
    echo 'Porter,Job 1,1' | cat tmp/chain.csv - | tmp/main --min-shared 2 --since tmp/last.csv

**The right answer.** Both runs have the same kept links. So Porter is new and alone, the other 64 titles stay at every level, and the modularities are still 0.7557, 0.7310 and 0.5197. The ticket and rule 13 of NOTES.md say that "an ignored link never shapes a family", and README.md says that the families, their modularity and the bridges "come from the kept links alone".

**What it did.** It says that the link was ignored, exits with 0, and regroups titles that are 20 links or more from it:

    65 titles, 63 links (1 weaker link ignored)

    Level  Families  Modularity
        1         9      0.7542
        2        13      0.7399
        3        30      0.5197

    Level  Earlier  Stayed  Split  Merged  Moved  New  Gone
        1        1      52      5       0      7    1     0
        2        2      60      0       0      4    1     0
        3        3      63      0       0      1    1     0

In `--csv bridges`, Jobs 20, 21, 30 and 31 stop being bridges at level 1, and Jobs 25, 26, 32 and 33 become ones.

It shows on realistic exports too, with `--min-shared 2` in both runs:
- Add the row `Cook,Chef,1` to what `python3 bench/make_export.py 8000 200000` prints. At level 2, 337 titles are then split, merged or moved.
- Delete the weak rows of the 1 GB export, by `grep -v ',1$'`. Of the 492,285 titles that are left, 16,788 are split, merged or moved at level 1, and 58,894 at level 2.

I only saw it where a title has no kept link. Without the option, the row `Cook,Chef,0` does likewise (281 of those 8,000 titles at level 2), though NOTES.md says that it "only says that its titles exist". But the ticket wants the answers without the option to stay as they are.

### Gaps, for the owner to decide

I saw each of these. None breaks a rule, but each could mislead a user.
1. **Some of the changes that `--since` shows are chance.** Add `Cook,Chef,5`, a kept link between two new titles, to the 8,000 titles above. With `--min-shared 2`, 501 of the others are split, merged or moved at level 2, though none of their links changed.
2. **Input that's cut short or empty can pass without a warning.** `false | tmp/main --since tmp/last.csv` calls every title gone, and exits with 0. A last row that's cut from `Vet,Nurse,410` to `Vet,Nurse,41` is accepted. The titles that an earlier table has lost are called new.
3. **A table of families with two levels is accepted as links.** The demo's own table gives "21 titles, 18 links" and a family named "1", with just the usual notice of a header.
4. **A file that lists each pair both ways gets round `--min-shared 2`.** `Cook,Chef,1` and `Chef,Cook,1` make a kept link. Only NOTES.md says that such a file needs twice the N.
5. **A formula after a semicolon gets no apostrophe or quotes.** The title `Cook;=1+1;` is written as it is. A spreadsheet that splits at semicolons could run it, though I had none to try.
6. **The header `0,1,2` becomes a link** without a word, as README.md says.
7. **Titles that look the same can be two.** A no-break space or a vertical tab at the end of a title isn't trimmed.

### What else I tried, and found no fault in

- About 15,000 generated exports, against a model in Python that isn't committed. They had up to 150,000 rows, with odd text, damaged bytes, quoted titles that look like rows, ties, totals on both sides of 2^62 and various N. I compared the refused lines, the report and all four tables, with edited earlier tables. The model took the program's families, and checked that they're connected, nested and in order, and the same from a file or a pipe, on other numbers of threads and with shuffled rows.
- 24 shapes of network with up to a million titles, such as stars, chains of rising counts, cliques and hubs. Each took under 3 s, and gave the same families on 1 and 4 threads.
- The 1 GB export: from a path and a pipe, compared with its own table, and cut short, added to, replaced and deleted while it was read.
- The 23 given cases, the options' limits, a file joined to itself, symbolic links, UTF-16, closed streams and a full disk.

I didn't try titles that are crafted to share a hash.

## 2027-01-08, a second review, at d6ea0d1

I looked where the review above didn't, and **found no new bug**. Its bug is still there.

### More gaps, for the owner to decide

I saw each of these, and none breaks a rule. "The 8,000 titles" are what `python3 bench/make_export.py 8000 200000` prints.

8. **Two stray quotes can swallow the rows between them.** An export that doesn't quote its titles could have these rows:

       "Rockstar Cook,Chef,5
       Vet,Nurse,3
       Welder 6",Fitter,4

   They give "2 titles, 1 link", with no warning. Chef, Vet and Nurse have become part of one title. That's valid CSV, but a real title is unlikely to hold a line break.
9. **Crafted titles can cost far more than README.md's "about 10 s for 80,000".** The time also grows with the rows that name them. With 80,000 such titles, 40,000 rows took 15 s, and a million took 81 s, against 0.1 s for ordinary titles. They need only letters, digits and spaces, as in `Cook no abaaabae at Restaurant  qRAqh8Oz`. These use control characters instead, and took 64 s:

       awk 'BEGIN { for (i = 0; i < 400000; i++) print t(2*i) "," t(2*i + 1) ",1" }
         function t(n) { n %= 80000; return sprintf("\025|J\177%c%03x", 65 + int(n / 4096), n % 4096) }' > tmp/slow.csv
       tmp/main tmp/slow.csv

10. **One huge count merges unrelated families.** Add a placeholder row, `Unknown,Other,9999999`, to the 8,000 titles. Their 29 families at level 1 become one, and their 183 at level 2 become three. That's how modularity works, but the only sign is that it falls from 0.7797 to 0.0536.
11. **Respelling some titles regroups others,** which adds to gap 1. Change `Part-Time` to `Part Time` in the 8,000 titles, which leaves the network as it was. Of the 6,976 that kept their names, `--since` calls 1,335 split, merged or moved at level 2.
12. **The tables pass on control characters,** which the report replaces. With `printf 'Cook\033[2J,Chef,5\n' | tmp/main --csv families`, a title sends the code that clears a terminal.

### What else I tried, and found no fault in

- **How good the families are.** I compared 240 networks of six kinds, of up to about 5,000 titles, with a textbook Louvain in Python that isn't committed. For each kind, level 1's modularity was within 0.001 of the textbook's on average, and it was never more than 0.014 lower. The narrowest level's was at most 0.033 lower. Of the 8,000 titles, 11 would fit better in another family at level 1, and none at level 2.
- **Scaling the counts.** 150 networks of up to about 50,000 titles kept their families with every pair listed both ways, and with the counts multiplied by 255, 32,767, 2^28 and the most that's allowed.
- **More threads than there are cores,** by `STET_CORES`. Up to 256 gave the same families and bridges. With both `--since` and `--min-shared`, 200 runs on up to 64 threads gave the same report, bridges, flows and changes.
- **Other forms of the 1 GB export:** sorted, repeated five times, with CRLF and empty lines, and with its counts multiplied by a thousand or a million. Each gave the same families in under 3 s, though the last two took 700 MB and 960 MB, not 220. It was also quick with N up to 1,000, with the whole outline printed, and against a table with 500,000 widely spaced family numbers.
- **Nine million titles,** in groups of eight that only weak links join, with `--min-shared`, the bridges and `--since`.
- **Awkward streams:** pipes that stall for two minutes or don't block, a named pipe whose writer comes late, a terminal, partly read standard input, signals while reading and writing, a limit on the output's size, an earlier table that grows while it's read, and a file name that isn't UTF-8.

I had no spreadsheet to try the tables in either.
