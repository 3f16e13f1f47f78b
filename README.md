# job-families

This command helps a job board's analysts see which job titles form one labor market. It reads how many applicants each pair of titles shares, and reports nested families of titles and the titles that bridge them. The same links always give the same output, whatever the number of threads or the order of the rows.

## A first report

The input is CSV in UTF-8. Each row is a link, with two titles and the number of applicants that they share:

    Registered Nurse,ICU Nurse,420
    "Cook, Line",Sous Chef,410

Run `stet build`, which writes the program to tmp/main. Then try it on the demo, whose first row is a header:

    $ tmp/main demo/applications.csv --header yes --families 1 --titles 2
    18 titles, 31 links

    Level  Families  Modularity
        1         3      0.6391
        2         6      0.5899

    L1-1 Backend Developer family (6 titles)
        titles: Backend Developer; Data Engineer; and 4 more
        bridge: Data Analyst -> L1-3 Nursing Assistant family (90 of its 800)
        bridge: Frontend Developer -> L1-2 Server family (15 of its 665)
        L2-1 Backend Developer family (3 titles)
            titles: Backend Developer; DevOps Engineer; and 1 more
            bridge: Backend Developer -> L2-2 Data Engineer family (440 of its 1,290)
            bridge: DevOps Engineer -> L2-2 Data Engineer family (150 of its 750)
            and 1 more bridge
        and 1 more family

    and 2 more families

Level 1 is the broadest, and L2-1 is family 1 of level 2. A level's *modularity* says how well its families fit the links. It's the fraction of all shared applicants that falls inside families, less the fraction that chance would put there. So 0 is no better than chance, and the nearer it is to 1, the more distinct the families are.

A family is named after its title with the most shared applicants. A *bridge* is a title that shares applicants with another family of its level, and it points to the one that it shares most with. "90 of its 800" means that the title's links add up to 800, of which 90 lead to that family. These are sums of links, so one person can count in several.

By default the report shows 3 levels, the 10 largest families in each list, and 3 titles and bridges for each. `--levels`, `--families` and `--titles` change that. For the complete results, `--csv families` prints every title's family at each level, and `--csv bridges` prints every bridge. Without a file, the program reads standard input. It uses all cores, unless `--threads` limits it.

Read the [limits](#limits) before you rely on a result.

## Ignoring weak links

Most links are chance, as when one person applies for two unrelated jobs. `--min-shared N` ignores the links of fewer than N shared applicants, and keeps the others with their full counts. N is 1 by default, which keeps them all.

    $ tmp/main demo/applications.csv --header yes --min-shared 50 --levels 1 --families 1
    18 titles, 29 links (2 weaker links ignored)

    Level  Families  Modularity
        1         3      0.6464
        2         6      0.5956

    L1-1 Backend Developer family (6 titles)
        titles: Backend Developer; Data Engineer; Data Scientist; and 3 more
        bridge: Data Analyst -> L1-3 Registered Nurse family (90 of its 800)

    and 2 more families

The families, their modularity, their names, the order of their titles and the bridges all come from the kept links alone. A title with no kept link is still listed, as a family by itself at every level, and has no effect on the others.

## Comparing two periods

Families are numbered afresh in each run, so their numbers don't show what changed. Keep each period's table of families, and pass it to a later run with `--since`:

    $ tmp/main demo/earlier_applications.csv --header yes --csv families > tmp/last.csv
    $ tmp/main demo/applications.csv --header yes --since tmp/last.csv --levels 1 --families 1
    18 titles, 31 links

    Level  Families  Modularity
        1         3      0.6391
        2         6      0.5899

    Level  Earlier  Stayed  Split  Merged  Moved  New  Gone
        1        1      16      0       0      1    1     1
        2        2      16      0       0      1    1     1

    L1-1 Backend Developer family (6 titles, was L1-3)
        titles: Backend Developer; Data Engineer; Data Scientist; and 3 more
        bridge: Data Analyst -> L1-3 Nursing Assistant family (90 of its 800)
        bridge: Frontend Developer -> L1-2 Server family (15 of its 665)

    and 2 more families

A title that only today's links have is `new`, and one that only the earlier table has is `gone`. With those set aside, the titles that an earlier family and one of today's have in common are:
- `stayed`, if they're more than half of each family
- `split`, if they're more than half of today's only
- `merged`, if they're more than half of the earlier one only
- `moved`, otherwise.

Each of today's levels is compared with the earlier level where the most titles stayed. In a tie, that's the one nearest its own number, and then the lower. In the outline, a family "was" an earlier one if some of its titles stayed, or "split from" one if some split, and is otherwise "newly formed". In "was L1-3", the level and number are the earlier table's.

**Some of the changes are chance.** Many groupings are nearly tied, and a small difference anywhere in the kept links, or in how a title is spelled, can tip them. So titles can split, merge or move though none of their own links changed, and `--since` can't tell that from a real change. For the 8,000 titles that `python3 bench/make_export.py 8000 200000` prints:
- Adding the unrelated link `Cook,Chef,5` shows 281 of them as merged or moved at level 2, and 2 at level 1.
- Respelling `Part-Time` as `Part Time`, in 1,024 titles, shows 1,335 of the others as split, merged or moved at level 2, and 8 at level 1.

`--csv changes` lists the titles that didn't stay:

    $ tmp/main demo/applications.csv --header yes --since tmp/last.csv --csv changes
    level,title,family,earlier_level,earlier_family,change
    1,Data Analyst,1,1,1,moved
    1,DevOps Engineer,1,1,,new
    1,Webmaster,,1,3,gone
    2,Data Analyst,2,2,1,moved
    2,DevOps Engineer,1,2,,new
    2,Webmaster,,2,5,gone

`--csv flows` counts the titles that each pair of families has in common, and each family's new or gone ones. With `--csv families` or `--csv bridges`, the earlier table is just checked.

## Finer points

**Links.** The rows of a repeated pair add up to one link, in either direction, before `--min-shared` judges it. A row that has a count of 0, or pairs a title with itself, only says that its titles exist. Each cell is trimmed of Unicode's white space, such as a no-break space. A bad row, such as one with a blank title, is refused whatever its count.

**Headers.** `--header yes` skips the first row of the links, whatever its three cells say, and `--header no` treats it like every other. Without the option, it's taken for a header if its third cell starts with a letter, or with any character outside ASCII. Unless the input is refused, standard error then says so:

    job-families: line 1 was skipped as a header (see --header)

**Stray quotes.** A cell in quotes may have line feeds in it. So two stray quotes, as in `"Rockstar Cook` and a later `Welder 6"`, turn all the lines between them into one title. That's valid CSV, and is read as such. Unless the input is refused, standard error says where the first such row of the links starts, and how many there are:

    job-families: line 1 starts a row that spans lines (1 in all; check the quotes)

**Formulas.** In the tables, a title that starts with `=`, `+`, `-`, `@` or an apostrophe gets one apostrophe before it, inside any quotes, so that a spreadsheet doesn't run it. To get a title back, drop the first apostrophe of a cell that starts with one.

**The earlier table** may be sorted, filtered or edited, and its levels needn't nest. It has to keep its header, list no title twice, and have a number from 1 to 4,294,967,295 for each level. Otherwise it's refused, with its name and first bad line.

**Exit codes.** The program exits with 1 for invalid data, 2 for a wrong option or a file that can't be read or that changes while it's read, and 3 if output was lost.

## Limits

- **The families may not be the best possible,** as with any Louvain clustering. This one also stops moving titles a little sooner than the textbook's, so a few may fit better in a neighboring family, even at the narrowest level.
- **One huge count can merge unrelated families** without a warning. No count is treated as an outlier, so remove placeholders such as `Unknown,Other,9999999`.
- **Input that was cut short goes unnoticed** if what's left is valid, as when a last count of 410 becomes 41. With `--since`, empty links make every title gone.
- **A file that lists every pair both ways needs twice the N** for `--min-shared`, since its counts are doubled.
- **Periods that you compare need the same N.** A table of families doesn't record its N, so with another, titles can seem to have moved though the market hasn't changed.
- **The guess at a header goes wrong both ways.** A bad first row such as `Cook,Chef,N/A` is skipped. A real header such as `0,1,2` becomes a link without a word, and one such as `a,b,# shared` is refused.
- **Titles that look alike may stay apart,** since they're compared byte for byte once they're trimmed. They may differ in case, in the spaces inside them, in how an accent is encoded, or by a zero-width space (U+200B).
- **The tables pass on control characters, and guard only a title's start against formulas.** So a title can control a terminal that shows a table, and `Cook;=1+1` is written as it is.
- **Titles that are crafted to share a hash are slow to read.** Letters, digits and spaces are enough to craft them. The time grows with their number times the number of rows that name them.
- **The links may add up to at most 2^62 - 1,** ignored ones included, and there may be at most 2^32 - 1 titles.

## Timings

These depend on the machine, and a slower one took about twice as long.

`python3 bench/make_export.py` prints an export of 1 GB, with 14 million rows and 500,000 titles. Once the system has the file cached, its report takes about 0.7 s on four cores or 2 s on one, and 220 MB of memory.
- The table of bridges takes 0.1 s longer, and reading from a pipe 0.3 s.
- `--min-shared 2` ignores 88% of its links, and saves about a quarter of the time. But titles that are left alone cost time at every level: 500,000 of them over seven levels add about 0.5 s on four cores, or 1 s on one.
- An earlier table of 500,000 titles adds about 0.3 s and 70 MB. That work grows with the product of the two periods' numbers of levels. With nine each, it adds up to 0.9 s on four cores, or 1.5 s on one.

An 8 MB file with 80,000 crafted titles in 400,000 rows takes 80 to 90 s, against 0.1 s with ordinary titles.

## How it works

The program uses Louvain's method, which moves each title to the group that raises modularity most, collapses the groups and repeats.

1. Threads read the rows (src/input.stet, src/loading.stet, src/pieces.stet) into a network (src/network.stet), and any weak links are dropped (src/weak_links.stet).
2. Threads propose the best group for each title in a fixed batch, while nothing changes (src/moves.stet, src/choices.stet).
3. The batch is kept only if it raises modularity (src/partition.stet). Otherwise each half gets its own turn.
4. Groups are split into their connected pieces and collapsed into single nodes. That makes a level, and it repeats until nothing merges (src/families.stet).
5. With `--since`, the levels are compared with the earlier table's (src/comparison.stet). Then the report or table is printed (src/output.stet).

## What's proved, and what's tested

`stet prove --thorough` checks the proofs. They cover the middle of a run, from links that have been read to the families and their comparison. Nothing proves that a run ends, or that it doesn't panic. Each rule here names the code that has its claims, and the lemmas are in src/proofs/.

- The network keeps every link that it's given, with its count, and adds up a pair's rows (`Network.of_links`).
- A link that reaches N keeps its full count, any other is dropped, and no title is lost (`Network.without_links_below`).
- A batch of moves is kept if it raises modularity, and otherwise changes nothing (`Partition.commit`).
- Every title is in exactly one family at each level. Families nest, none is empty, and each is connected by links between its own titles (`discover`, `Grouping`).
- Each level's modularity is worked out exactly, as a whole-number score (`discover`).
- Each title's change is the one defined above, and so is the choice of the earlier level (`Comparison.of`).
- At each level, every title of either period is counted in exactly one flow (`Comparison.of`, `ComparedLevel.flows`).
- No earlier family lives on in two families of one level, and none of today's was two earlier ones (`ComparedLevel`).
- If an earlier level groups the common titles as today's does, all of them have stayed (`unchanged_families_stay`).
- The function that writes a title's cell never starts it with `=`, `+`, `-` or `@` (`add_title`).

The rest is only tested, by `stet test --thorough --scripts`. That includes these rules:

- The options and both files are read as described, so the network gets every link, and the N that you gave.
- Titles are told apart, keep their own links, and are paired rightly between the two periods.
- The best moves are proposed, and each level has higher modularity than the one below it.
- The report and the tables show the right families, numbers and bridges. No cell starts as a formula does, and every title can be got back.
- Links that are compared with their own table show no change.
- The families depend on the kept links alone, and neither the threads nor the order of the rows changes the output.

The tests in src/end_to_end/ run the whole command, and compare its output for generated exports with that of slow, simple models (src/program_model.tests, src/comparison_model.tests). The scripts in test/ try the built program on up to 8 million titles.

A few rules are checked as the program runs, and only a bug could break them. Among them are that no index is out of range, no sum overflows, no title moves twice in one batch, and no earlier title is paired with two of today's.
