# Notes

## Open questions
SPEC.md is silent on these. Each says what the program does today.
- **Is a pair that's listed twice a repeat, or more applicants?** Its rows add up, in either direction. A file that lists every pair both ways gets the same families, with doubled counts.
- **What does a title share with itself?** Nothing. Such a row, like one whose count is 0, only says that its titles exist.
- **What makes a title a bridge?** Sharing applicants with another family of the same level. It bridges to the one that it shares most with, and bridges are ranked by that count.

## Rules that must always hold
1. A batch of moves is kept only if it raises modularity, compared exactly in integers.
2. Every title belongs to exactly one family at each level.
3. Families nest: titles that share a family also share every broader one.
4. Every family is connected: its titles reach each other by links that stay inside it.
5. The number of threads never changes the families or their numbering. Nor does the order of the rows.
6. No link is lost or miscounted. A file that can't be read exactly is refused.
