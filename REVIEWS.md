# Reviews

## 2027-01-09, of 66d60c9

I tried the release build in Chromium. In the tables below, " / " ends a line.

- 373 random tables with two to six clips, against a separate model in exact fractions. Each was
  swapped, scrubbed, and sent with every allowed disguise to a browser that had none of the sender's
  work. The counts, figures and removals all agreed, and nothing panicked.
- 5,000 rows by 60 columns, with up to ten clips. No paste, swap, send or reload took over 3 s.
- About 25 odd CSV and tab-separated texts, 12 damaged or altered story files, the download of all
  rows, ties, two merges in a row, several tabs, and long names at 1440 and 390 wide.

### Bugs, worst first

1. **Pasting your table again while an example or a story is open loses your clips.**
   - Input: `id,updated,pay / A,2026-01-05,50 / A,2026-11-20,90`, with Merge duplicates by id, keeping
     the highest updated, and Average pay. The bar is 90. Open "Tea tasting", or a story with other
     columns. Then paste the same table, or next month's.
   - Right: your clips and a bar of 90, as when nothing is opened in between. README.md says "A new
     table keeps the clips if it has the columns that they name".
   - Seen: your clips are replaced, without warning, by Remove blanks in pay, Merge duplicates of whole
     rows and Average pay, and the bar is 70. Undo brings them back, but only until a reload.

2. **A word can come after a longer one that starts with it, so Highest keeps the wrong copy.**
   - Input: `id,version,pay / A,final,50 / A,final 2,90`, with Merge duplicates by id, keeping the
     highest version, and Average pay.
   - Right: Row 2 is kept and the bar is 90. README.md has words in the order of the alphabet, where
     "final" comes before "final 2".
   - Seen: Row 1 is kept, and the bar is 50. Likewise `2026-03-09` beats `2026-03-09 14:30`, but loses
     to `2026-03-09 21:30`. Group shows Level 2, Level 3, Level, Level B. A disguise gives #1 to
     "Sales (EU)" and #2 to "Sales".

3. **After two merges, a row's outcome names a copy that wasn't kept, and a swap can miss the row.**
   - Input: `id,updated,pay / A,2026-01-05,50 / A,2026-01-05,50 / A,2026-06-01,70 / A,2026-11-20,40`,
     with Merge duplicates of whole rows, a merge by id keeping the highest updated, a merge by id
     keeping the highest pay, and Average pay. Swap the second and third clips.
   - Right: all four rows are listed. Rows 1 and 2 are identical, and both go from inside Row 4 to
     inside Row 3. README.md says that a row is listed if it "is merged into another kept copy".
   - Seen: "3 rows and 1 figure changed", without row 2. In both orders its outcome is "Merged into
     Row 1, in Average pay for all rows", though Row 1 is merged away and its 50 isn't in that bar. The
     download words such rows in the same way. "Follow a row" has the whole chain.

4. **Two equal averages don't always tie or match.**
   - Input: `p,team,v / a,T,9 / a,T,9 / a,T,10 / z,T,9 / z,T,9.5 / z,T,9.5`, with Group by p, Average v,
     Group by team, and Merge duplicates by team, keeping the highest v.
   - Right: a's bar is kept. Both means are exactly 28/3, and a tie goes to the first.
   - Seen: z's is kept. With a's values 0, 0, 10 and z's 1, 2, 7, a Group by v after the average makes
     two groups, "3.33333333333" and "3.333333333333", and a merge by v leaves both bars.

5. **A table with semicolons can be split at the commas in its cells.**
   - Input: `Name, first;Pay, EUR / Smith, J;1500,50 / Jones, K;2500,50`.
   - Right: two columns and a mean of 2,000.5, or a refusal.
   - Seen: three columns, with cells such as "J;1500", and a bar of 50. The dialog says "2 rows, under
     Name, first;Pay, EUR", which reads like the right answer. With a third column, or no comma in the
     first name, it's read correctly.

### For the owner to decide

These follow the rules as they're written, or fall in a gap that README.md names, but could hurt.

- **Should NA beat every date?** With `id,updated,pay / A,2026-01-05,50 / A,NA,10 / A,2026-11-20,90`,
  keeping the highest updated keeps Row 2, and the bar is 10. NA is a blank only among numbers, and
  words sort after dates. R writes a missing date that way, and the page gives no warning. A bare 2025
  also beats 2026-03-09.
- **Should an older tab be able to erase a pasted table?** Open two tabs. Paste a table in the second,
  and close it. In the first, swap two of the example's clips, or open another example. The table and
  its clips are now gone from the browser, and no tab's menu has "Your table". A received story is
  protected from this.
- **Should accents sort with their letters?** Group shows Zoo before École, and Highest and a disguise
  go by Group's order.
- **Should conditions tell long ids apart, as Highest does?** "Is above 9007199254740992" leaves
  9007199254740993, and "isn't 1,000,000,000,000,000" removes 1000000000000000.
- **Should a stray quote be able to join rows?** In tab-separated text where one line is short of a
  tab, a cell `"Big` and a cell `5"` two lines down make three rows into one. Only the dialog's count
  of rows shows it.

Two small things in the layout: where scrollbars take up room, the track scrolls sideways by about
their width, and at 390 wide the legend cuts off a name of 51 characters that has no spaces.
