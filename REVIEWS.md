# Reviews

## 2027-01-08, at 0f24fd6

### Bug: an ignored link changes other titles' families and bridges

**Input.** A chain of 64 titles, and then the same with one more link, which is below `--min-shared`:

    seq 63 | awk '{ print "Job " $1 ",Job " $1+1 ",5" }' > tmp/chain.csv
    tmp/main tmp/chain.csv --min-shared 2 --csv families > tmp/last.csv
    echo 'Porter,Job 1,1' | cat tmp/chain.csv - | tmp/main --min-shared 2 --since tmp/last.csv

**The right answer.** Both runs have the same kept links. So Porter is new and alone, the other 64 titles stay at every level, and the modularities are still 0.7557, 0.7310 and 0.5197. The ticket and rule 13 of NOTES.md say that "an ignored link never shapes a family", and README.md says that the families, their modularity and the bridges "come from the kept links alone".

**What it did.** It says that the link was ignored, exits with 0, and regroups titles that are 20 links or more from it:

    65 titles, 63 links (1 weaker link ignored)

    Level  Families  Modularity
        1         9      0.7542
        2        13      0.7399
        3        30      0.5197

    Level  Earlier  Stayed  Split  Merged  Moved  New  Gone
        1        1      52      5       0      7    1     0
        2        2      60      0       0      4    1     0
        3        3      63      0       0      1    1     0

In `--csv bridges`, Jobs 20, 21, 30 and 31 stop being bridges at level 1, and Jobs 25, 26, 32 and 33 become ones.

It shows on realistic exports too, with `--min-shared 2` in both runs:
- Add the row `Cook,Chef,1` to what `python3 bench/make_export.py 8000 200000` prints. At level 2, 337 titles are then split, merged or moved.
- Delete the weak rows of the 1 GB export, by `grep -v ',1$'`. Of the 492,285 titles that are left, 16,788 are split, merged or moved at level 1, and 58,894 at level 2.

I only saw it where a title has no kept link. Without the option, the row `Cook,Chef,0` does likewise (281 of those 8,000 titles at level 2), though NOTES.md says that it "only says that its titles exist". But the ticket wants the answers without the option to stay as they are.

### Gaps, for the owner to decide

I saw each of these. None breaks a rule, but each could mislead a user.
1. **Some of the changes that `--since` shows are chance.** Add `Cook,Chef,5`, a kept link between two new titles, to the 8,000 titles above. With `--min-shared 2`, 501 of the others are split, merged or moved at level 2, though none of their links changed.
2. **Input that's cut short or empty can pass without a warning.** `false | tmp/main --since tmp/last.csv` calls every title gone, and exits with 0. A last row that's cut from `Vet,Nurse,410` to `Vet,Nurse,41` is accepted. The titles that an earlier table has lost are called new.
3. **A table of families with two levels is accepted as links.** The demo's own table gives "21 titles, 18 links" and a family named "1", with just the usual notice of a header.
4. **A file that lists each pair both ways gets round `--min-shared 2`.** `Cook,Chef,1` and `Chef,Cook,1` make a kept link. Only NOTES.md says that such a file needs twice the N.
5. **A formula after a semicolon gets no apostrophe or quotes.** The title `Cook;=1+1;` is written as it is. A spreadsheet that splits at semicolons could run it, though I had none to try.
6. **The header `0,1,2` becomes a link** without a word, as README.md says.
7. **Titles that look the same can be two.** A no-break space or a vertical tab at the end of a title isn't trimmed.

### What else I tried, and found no fault in

- About 15,000 generated exports, against a model in Python that isn't committed. They had up to 150,000 rows, with odd text, damaged bytes, quoted titles that look like rows, ties, totals on both sides of 2^62 and various N. I compared the refused lines, the report and all four tables, with edited earlier tables. The model took the program's families, and checked that they're connected, nested and in order, and the same from a file or a pipe, on other numbers of threads and with shuffled rows.
- 24 shapes of network with up to a million titles, such as stars, chains of rising counts, cliques and hubs. Each took under 3 s, and gave the same families on 1 and 4 threads.
- The 1 GB export: from a path and a pipe, compared with its own table, and cut short, added to, replaced and deleted while it was read.
- The 23 given cases, the options' limits, a file joined to itself, symbolic links, UTF-16, closed streams and a full disk.

I didn't try titles that are crafted to share a hash.
