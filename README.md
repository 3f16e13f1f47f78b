# job-families

Finds which job titles form one labor market, from how many applicants they share. It clusters them by Louvain's method on all cores, and reports nested families and the titles that bridge them. The same links give the same output, whatever the number of threads or the order of the rows.

## Running it

    stet build
    tmp/main demo/applications.csv                  # the report
    tmp/main demo/applications.csv --csv families   # every title's family at each level
    tmp/main demo/applications.csv --csv bridges    # every bridge at each level
    tmp/main --threads 2 --levels 1 < demo/applications.csv

The input is CSV in UTF-8, with or without a header. Each row has two titles and the number of applicants that they share:

    Registered Nurse,ICU Nurse,420
    "Cook, Line",Sous Chef,410

Each cell is trimmed of all of Unicode's white space, such as a no-break space, so a title of only spaces is refused as blank. Other titles that look alike stay apart, since they're compared byte for byte. Those include "Cook" and "cook", and titles that differ in the spaces inside them, in how an accent is encoded, or by a zero-width space (U+200B).

`--header yes` skips the first row, whatever its three cells say, and `--header no` treats it like every other. Without the option, the first row is taken for a header if its third cell starts with a letter, or with any character outside ASCII. Unless the input is refused, standard error then says so:

    job-families: line 1 was skipped as a header (see --header)

That guess goes wrong both ways. A bad first row such as `Cook,Chef,N/A` is skipped, though any later one is refused. A real header such as `0,1,2` becomes a link without a word, and one such as `a,b,# shared` is refused.

A cell in quotes may have line feeds in it. So two stray quotes, as in `"Rockstar Cook` and a later `Welder 6"`, turn all the lines between them into one title. That's valid CSV, and is read as such. But unless the input is refused, standard error then says where the first such row of the links starts, and how many there are:

    job-families: line 1 starts a row that spans lines (1 in all; check the quotes)

That follows any notice of a header. It counts a skipped header too, and a row that makes no kept link.

The report shows 3 levels, the 10 largest families in each list, and 3 titles and bridges for each. `--levels`, `--families` and `--titles` change that:

    $ tmp/main demo/applications.csv --header yes --families 1 --titles 2
    18 titles, 31 links

    Level  Families  Modularity
        1         3      0.6391
        2         6      0.5899

    L1-1 Backend Developer family (6 titles)
        titles: Backend Developer; Data Engineer; and 4 more
        bridge: Data Analyst -> L1-3 Nursing Assistant family (90 of its 800)
        bridge: Frontend Developer -> L1-2 Server family (15 of its 665)
        L2-1 Backend Developer family (3 titles)
            titles: Backend Developer; DevOps Engineer; and 1 more
            bridge: Backend Developer -> L2-2 Data Engineer family (440 of its 1,290)
            bridge: DevOps Engineer -> L2-2 Data Engineer family (150 of its 750)
            and 1 more bridge
        and 1 more family

    and 2 more families

Level 1 is the broadest, and L2-1 is family 1 of level 2. A family is named after its title with the most shared applicants. "90 of its 800" means that the title's links add up to 800, of which 90 lead to that other family. These are sums of links, so one person can count in several.

In the tables, a title that starts with `=`, `+`, `-`, `@` or an apostrophe gets one apostrophe before it, inside any quotes, so that a spreadsheet doesn't run it: `=1+1` becomes `'=1+1`. To get a title back, drop the first apostrophe of a cell that starts with one. The order of the rows goes by the titles as they were read.

It exits with 1 for invalid data, 2 for a wrong option or a file that can't be read or that changes while it's read, and 3 if output was lost.

An export of 1 GB, with 14 million rows and 500,000 titles, takes about 0.7 s on four cores or 2 s on one, and 220 MB of memory, once the system has the file cached. The table of bridges takes 0.1 s longer, and reading from a pipe 0.3 s. `python3 bench/make_export.py` prints such a file.

Titles that are crafted to share a hash are slow to read. Letters, digits and spaces are enough to craft them, so filtering out other characters doesn't prevent it. The time grows with their number times the number of rows that name them. An 8 MB file with 80,000 of them in 400,000 rows takes 80 to 90 s, against 0.1 s with ordinary titles, and a larger one takes longer still.

## Ignoring weak links

Most links are chance: one person who applied for two unrelated jobs. `--min-shared N` ignores the links of fewer than N shared applicants, and keeps the others with their full counts. N is 1 by default, which keeps them all.

    $ tmp/main demo/applications.csv --header yes --min-shared 50 --levels 1 --families 1
    18 titles, 29 links (2 weaker links ignored)

    Level  Families  Modularity
        1         3      0.6464
        2         6      0.5956

    L1-1 Backend Developer family (6 titles)
        titles: Backend Developer; Data Engineer; Data Scientist; and 3 more
        bridge: Data Analyst -> L1-3 Registered Nurse family (90 of its 800)

    and 2 more families

The families, their modularity, their names, the order of their titles and the bridges all come from the kept links alone. The rows of a repeated pair are added up before it's judged. A title that loses all of its links is still listed, as a family by itself, and has no effect on the others. The same goes for one whose rows all have a count of 0 or pair it with itself. A bad row is refused whatever its count.

**Use the same N for periods that you'll compare.** A table of families doesn't record its N, and `--since` takes it as it stands. So with another N, titles can seem to have moved though the market hasn't changed.

The 1 GB export above takes about a quarter less time with `--min-shared 2`, which ignores 88% of its links. But titles that are left alone cost time at every level: 500,000 of them over seven levels add about 0.5 s on four cores, or 1 s on one.

## Comparing two periods

Families are numbered afresh in each run, so their numbers don't show what changed. Keep each period's table of families, and pass it to a later run with `--since`:

    $ tmp/main demo/earlier_applications.csv --header yes --csv families > tmp/last.csv
    $ tmp/main demo/applications.csv --header yes --since tmp/last.csv --levels 1 --families 1
    18 titles, 31 links

    Level  Families  Modularity
        1         3      0.6391
        2         6      0.5899

    Level  Earlier  Stayed  Split  Merged  Moved  New  Gone
        1        1      16      0       0      1    1     1
        2        2      16      0       0      1    1     1

    L1-1 Backend Developer family (6 titles, was L1-3)
        titles: Backend Developer; Data Engineer; Data Scientist; and 3 more
        bridge: Data Analyst -> L1-3 Nursing Assistant family (90 of its 800)
        bridge: Frontend Developer -> L1-2 Server family (15 of its 665)

    and 2 more families

A title that only today's links have is `new`, and one that only the earlier table has is `gone`. With those set aside, the titles that an earlier family and one of today's have in common are:
- `stayed`, if they're more than half of each family
- `split`, if they're more than half of today's only
- `merged`, if they're more than half of the earlier one only
- `moved`, otherwise.

Each of today's levels is compared with the earlier level where the most titles stayed. In a tie, that's the one nearest its own number, and then the lower. In the outline, a family "was" an earlier one if some of its titles stayed, or "split from" one if some split, and is otherwise "newly formed". In "was L1-3", the level and number are the earlier table's.

**Some of the changes are chance.** Many groupings are nearly tied, and a small difference anywhere in the kept links, or in how a title is spelled, can tip them. So titles can split, merge or move though none of their own links changed, and `--since` can't tell that from a real change. For the 8,000 titles that `python3 bench/make_export.py 8000 200000` prints:
- Adding the unrelated link `Cook,Chef,5` shows 281 of them as merged or moved at level 2, and 2 at level 1.
- Respelling `Part-Time` as `Part Time`, in 1,024 titles, shows 1,335 of the others as split, merged or moved at level 2, and 8 at level 1.

`--csv changes` lists the titles that didn't stay:

    $ tmp/main demo/applications.csv --header yes --since tmp/last.csv --csv changes
    level,title,family,earlier_level,earlier_family,change
    1,Data Analyst,1,1,1,moved
    1,DevOps Engineer,1,1,,new
    1,Webmaster,,1,3,gone
    2,Data Analyst,2,2,1,moved
    2,DevOps Engineer,1,2,,new
    2,Webmaster,,2,5,gone

`--csv flows` counts the titles of each pair of families, and each family's new or gone ones. Here it begins:

    level,family,earlier_level,earlier_family,change,titles
    1,1,1,1,moved,1
    1,1,1,3,stayed,4
    1,1,1,,new,1
    1,2,1,2,stayed,6
    1,3,1,1,stayed,6
    1,,1,3,gone,1

The earlier table may be sorted, filtered or edited, and its levels needn't nest. It has to keep its header, list no title twice, and have a number from 1 to 4,294,967,295 for each level. Otherwise it's refused, with its name and first bad line. A title is trimmed both before and after it loses its apostrophe, so `' Cook` is Cook. If that leaves a title blank or repeated, the table is refused, even one that an older version of this program wrote. `--header` and the notice of rows that span lines only concern the links. With `--csv families` or `--csv bridges`, the table is just checked.

For the 1 GB export above, an earlier table of 500,000 titles adds about 0.3 s and 70 MB. The work grows with the product of the two periods' numbers of levels. With nine each, it adds up to 0.9 s on four cores, or 1.5 s on one.

## How it works

1. Threads read the rows (src/input.stet, src/pieces.stet) into a network whose edges mostly take four bytes (src/grid.stet, src/network.stet). Titles are numbered by their hashes, which fixes the batches (src/loading.stet). Any links below `--min-shared` are then dropped (src/weak_links.stet).
2. Threads propose the best group for each title in a batch, while nothing changes (src/moves.stet, src/choices.stet). A title with no kept link is in no batch. After the first pass, threads only look at titles whose neighbors have moved (src/due.stet), and of those they skip the ones that can't want to move (src/leads.stet).
3. The batch's effect on modularity is worked out in 128-bit integers, and it's kept only if that's a gain (src/partition.stet). Otherwise each half gets its own turn.
4. Groups are split into their connected pieces and collapsed into single nodes. That makes a level, and it repeats until nothing merges (src/families.stet).
5. With `--since`, the earlier table's titles (src/earlier.stet) are paired with today's (src/roster.stet). Each level is tried against every earlier one (src/changes.stet), and the best gives each title's change (src/comparison.stet).

## What's proved, and what's tested

The proofs cover the middle of a run: from links that have been read, to the families and their comparison. Reading both files, telling titles apart, pairing the two periods' titles, keeping each title's name with its links, and printing are only tested, apart from the last rule here. Nothing proves that a run ends, or that it doesn't panic.

Each rule names the code that has its claims. The lemmas are in src/proofs/, and `stet doc FILE --code` prints a file without its proofs.

- **A batch of moves is kept if it raises modularity, and otherwise changes nothing** (`Partition.commit`, `propose`). src/modularity.stet defines modularity, in exact integers. That the best moves are proposed, or any at all, is only tested.
- **Every title is in exactly one family at each level,** and there's at least one level (`discover`). No family is empty, and its list of members has each of its titles once, and no others (`Grouping`).
- **Families nest, and each is connected** by links between its own titles (`discover`). A group is split only where no link joins the pieces (`split_into_pieces`).
- **Each level's modularity is worked out exactly,** as a whole-number score (`discover`). Turning that into the report's four decimals is only tested.
- **The network keeps every link that it's given, with its count.** A pair's rows add up to one link, in either direction, and a title's total is the sum of its links (`Links.add`, `Network.of_links`). That it's given all of the file's links is only tested.
- **A link that reaches `--min-shared` keeps its full count, and any other is dropped** before the families are found. A title's total counts only its kept links, no title is dropped, and an N of 1 changes nothing (`Network.without_links_below`, `Loader.finish`). That the N used is the one you gave, the report's counts of kept and ignored links, and that the families depend on the kept links alone, are only tested.
- **Each title's change is the one defined above, and so is the choice of the earlier level,** ties included (`Comparison.of`). src/proofs/changes.stet defines both by plain counting.
- **At each level, every title of either period is counted in exactly one flow.** No flow is empty, and they add up to every family's size, earlier and today (`Comparison.of`, `ComparedLevel.flows`).
- **No earlier family lives on in two families of one level, and none of today's was two earlier ones** (`ComparedLevel`). A family "was" or "split from" another just if some of their titles stayed or split (`ComparedLevel.origins`).
- **If an earlier level groups the common titles as today's does, all of them have stayed** (`unchanged_families_stay`). That the links' own table reads back as such a level, with no title new or gone, is only tested.
- **The cell that's written for a title never starts with `=`, `+`, `-` or `@`,** whether or not it's quoted (`add_title`). That the tables write every title this way, that no other cell starts so, and that every title can be got back are only tested.

These rules are only tested:
- Neither the number of threads nor the order of the rows changes the output. In the tests, 1, 2, 3 and 7 threads give the same families, and reversed rows the same report. test/large.py checks that on up to two million links or 530,000 titles, where it also works out modularity and connectedness for itself. test/huge.py checks every count of a file with over 2^23 titles.
- Reading loses no link, however the file is cut into pieces or spans. A file that changes meanwhile is refused, if its size or time shows that.
- A quote in the middle of a cell is refused without reading the rest of the links.
- A first row is a link or is refused, unless `--header yes` skips it or the notice names its line.
- If any row of the links spans lines, the notice gives the first one's line and their number, however the file is cut into pieces or spans.
- Of all characters, only white space is trimmed from a cell, and byte-order marks from its front. Padding either file's cells with white space doesn't change standard output.
- The choice of moves and the bridges match slow, plain versions, on generated networks.
- The report and the tables of families and bridges match those of a plain version of the whole program (src/program_model.tests), on the demo and on generated exports.
- With `--since`, the report, the flows and the changes match a plain version's (src/comparison_model.tests) on generated periods, and the table of families is as without it. test/periods.py works out the counts and both tables for 500,000 titles, and checks them on 1 and 4 threads.
- With `--min-shared`, the report and every table match those plain versions too. On 530,000 titles, test/weak_links.py checks that the families, the bridges and the rest of the report are those of the same export with the weak links' counts set to 0.
- Exports with the same kept links have the same levels, modularities and bridges, and the same families for the linked titles. That's tried on generated exports, and for the two tables by test/weak_links.py.
- Skipping a title that can't want to move (src/leads.stet) never changes the moves.
- Families are numbered in order, and each level has higher modularity than the one below it.

These are checked at run time, and only a bug could fail them:
- Indexes and overflow.
- Each link that the reader hands over has a weight above 0, and joins two different titles.
- No title moves twice in one batch, and a batch of one title's move is never refused.
- No row of the earlier table is paired with two of today's titles.

Like any Louvain clustering, this finds good families, which may not be the best possible. It also stops moving titles a little sooner than the textbook's method does, so a few may fit better in a neighboring family, even at the narrowest level (NOTES.md).
