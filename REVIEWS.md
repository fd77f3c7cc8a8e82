# Reviews

## 2027-01-09, of 66d60c9

I tried the release build in Chromium. In the tables below, " / " ends a line.

- 373 random tables with two to six clips, against a separate model in exact fractions. Each was
  swapped, scrubbed, and sent with every allowed disguise to a browser that had none of the sender's
  work. The counts, figures and removals all agreed, and nothing panicked.
- 5,000 rows by 60 columns, with up to ten clips. No paste, swap, send or reload took over 3 s.
- About 25 odd CSV and tab-separated texts, 12 damaged or altered story files, the download of all
  rows, ties, two merges in a row, several tabs, and long names at 1440 and 390 wide.

### Bugs, worst first

1. **Pasting your table again while an example or a story is open loses your clips.**
   - Input: `id,updated,pay / A,2026-01-05,50 / A,2026-11-20,90`, with Merge duplicates by id, keeping
     the highest updated, and Average pay. The bar is 90. Open "Tea tasting", or a story with other
     columns. Then paste the same table, or next month's.
   - Right: your clips and a bar of 90, as when nothing is opened in between. README.md says "A new
     table keeps the clips if it has the columns that they name".
   - Seen: your clips are replaced, without warning, by Remove blanks in pay, Merge duplicates of whole
     rows and Average pay, and the bar is 70. Undo brings them back, but only until a reload.

2. **A word can come after a longer one that starts with it, so Highest keeps the wrong copy.**
   - Input: `id,version,pay / A,final,50 / A,final 2,90`, with Merge duplicates by id, keeping the
     highest version, and Average pay.
   - Right: Row 2 is kept and the bar is 90. README.md has words in the order of the alphabet, where
     "final" comes before "final 2".
   - Seen: Row 1 is kept, and the bar is 50. Likewise `2026-03-09` beats `2026-03-09 14:30`, but loses
     to `2026-03-09 21:30`. Group shows Level 2, Level 3, Level, Level B. A disguise gives #1 to
     "Sales (EU)" and #2 to "Sales".

3. **After two merges, a row's outcome names a copy that wasn't kept, and a swap can miss the row.**
   - Input: `id,updated,pay / A,2026-01-05,50 / A,2026-01-05,50 / A,2026-06-01,70 / A,2026-11-20,40`,
     with Merge duplicates of whole rows, a merge by id keeping the highest updated, a merge by id
     keeping the highest pay, and Average pay. Swap the second and third clips.
   - Right: all four rows are listed. Rows 1 and 2 are identical, and both go from inside Row 4 to
     inside Row 3. README.md says that a row is listed if it "is merged into another kept copy".
   - Seen: "3 rows and 1 figure changed", without row 2. In both orders its outcome is "Merged into
     Row 1, in Average pay for all rows", though Row 1 is merged away and its 50 isn't in that bar. The
     download words such rows in the same way. "Follow a row" has the whole chain.

4. **Two equal averages don't always tie or match.**
   - Input: `p,team,v / a,T,9 / a,T,9 / a,T,10 / z,T,9 / z,T,9.5 / z,T,9.5`, with Group by p, Average v,
     Group by team, and Merge duplicates by team, keeping the highest v.
   - Right: a's bar is kept. Both means are exactly 28/3, and a tie goes to the first.
   - Seen: z's is kept. With a's values 0, 0, 10 and z's 1, 2, 7, a Group by v after the average makes
     two groups, "3.33333333333" and "3.333333333333", and a merge by v leaves both bars.

5. **A table with semicolons can be split at the commas in its cells.**
   - Input: `Name, first;Pay, EUR / Smith, J;1500,50 / Jones, K;2500,50`.
   - Right: two columns and a mean of 2,000.5, or a refusal.
   - Seen: three columns, with cells such as "J;1500", and a bar of 50. The dialog says "2 rows, under
     Name, first;Pay, EUR", which reads like the right answer. With a third column, or no comma in the
     first name, it's read correctly.

### For the owner to decide

These follow the rules as they're written, or fall in a gap that README.md names, but could hurt.

- **Should NA beat every date?** With `id,updated,pay / A,2026-01-05,50 / A,NA,10 / A,2026-11-20,90`,
  keeping the highest updated keeps Row 2, and the bar is 10. NA is a blank only among numbers, and
  words sort after dates. R writes a missing date that way, and the page gives no warning. A bare 2025
  also beats 2026-03-09.
- **Should an older tab be able to erase a pasted table?** Open two tabs. Paste a table in the second,
  and close it. In the first, swap two of the example's clips, or open another example. The table and
  its clips are now gone from the browser, and no tab's menu has "Your table". A received story is
  protected from this.
- **Should accents sort with their letters?** Group shows Zoo before École, and Highest and a disguise
  go by Group's order.
- **Should conditions tell long ids apart, as Highest does?** "Is above 9007199254740992" leaves
  9007199254740993, and "isn't 1,000,000,000,000,000" removes 1000000000000000.
- **Should a stray quote be able to join rows?** In tab-separated text where one line is short of a
  tab, a cell `"Big` and a cell `5"` two lines down make three rows into one. Only the dialog's count
  of rows shows it.

Two small things in the layout: where scrollbars take up room, the track scrolls sideways by about
their width, and at 390 wide the legend cuts off a name of 51 characters that has no spaces.

## 2027-01-09, second review, of 771c3c6

The code is as in the review above, so its bugs stand. I tried the release build in Chromium, mostly
with the browser's own key, mouse, touch and clipboard events. Below, " / " ends a line, → is a tab,
and ⏎ is a line break inside a cell.

- 7,750 random clicks, drags, keys, resizes and reloads, with Undo in the middle of drags. Nothing
  panicked, the counts matched the trays and the dots painted in them, and each reload kept the clips.
- 4,000 generated tables, as a CSV writer or a spreadsheet writes them, checked for their column names
  and number of rows. Also files with other line endings and encodings, and 22 spellings of numbers.
- Clicking dots in windows 280 to 2560 wide, shortcuts in dialogs and fields, searching and filtering
  the rows, and a browser whose storage is full, which the page does warn of.
- 5,000 groups averaged nine times, 110 swaps in a received story of 5,000 rows by 60 columns, and
  `stet run`. Loading or swapping 5,000 groups took under 2 s, and the 110 swaps left 41 MB of heap.

### Bugs, worst first

1. **Pressing Ctrl+V on the page pastes the table twice.**
   - Input: copy `dept→pay / Sales→50 / Sales→70 / Legal→90`, with a line break at the end. With no
     dialog open, and the focus on nothing or on a button, press Ctrl+V and then "Use this table".
   - Right: 3 rows, as when it's pasted into the dialog's box. README.md has a table that's "pasted on
     the page" open the dialog.
   - Seen: the box has the text twice, and there are 7 rows: the three, the line of names, and the three
     again. The page says "How 7 rows became 2 bars", and merges three duplicates that don't exist.
     2,000 rows become 4,001, and 3,000 are refused with "That's 6,001 rows".
   - With no line break at the end, that table is refused: "Line 4 has more cells than there are column
     names". And `pay / 50 / 70 / 90`, with just Average pay, gives a bar of 66 in place of 70.
   - It happened every time. The test "a table can be pasted anywhere on the page" passes all the same.

2. **Editing a table loses its clips if they name a column that has a Windows line break in its name.**
   - Input: open a CSV file of `id,"Pay⏎(EUR)" / a,50 / a,70 / b,90`, in which every line break is CRLF.
     Delete the Group clip, which leaves one bar of 70. Press "Edit the current table", type a letter
     in the box and delete it, and press "Use this table".
   - Right: the same clips and bar. No column was changed, and README.md says "A new table keeps the
     clips if it has the columns that they name".
   - Seen: the four starting clips are back, without warning, and the bars are 60 and 90. Adding a row
     loses the clips too.

3. **A cell with a line break can get a good table refused, or cost it a row.**
   - Input: `id→address→pay / 1→"Flat 2, High St⏎Leeds, UK"→50 / 2→"Flat 3, Low St⏎York, UK"→70`.
   - Right: two rows and three columns. It's well-formed, and has two tabs in every row.
   - Seen: "Line 2 has more cells than there are column names", which isn't so. Such tables of 2 to 15
     rows were refused, and those of 1 row, or of 20 or more, were read.
   - One such cell also changes how the other rows' quotes are read. With ditto marks,
     `id→note→pay / 1→"late⏎again"→50 / 2→"→70 / 3→"→90` has 2 rows, and id 2 gets id 3's pay. With
     `late` as the first note it has all 3. So the stray quote in the last review's final question
     doesn't need a missing tab.

### For the owner to decide

The first two follow README.md as it's written.

- **Should a column that you left out go back to Keep?** With `name,team,pay / Ann,T,50 / Ann,T,70 /
  Bo,T,90`, Group by team and Average pay, choose Leave out for name, and cancel. Add name to the Group,
  and send. The dialog now has name at Keep, though Disguise is allowed, and doesn't say that it has
  changed your choice. The file has Ann and Bo in it.
- **Should the dialog warn of numbers that it reads as words?** `id→profit / a→100 / b→(300) / c→50`
  gives a bar of 75, where the mean is −50, and so does −300 with a true minus sign. Only the losses are
  dropped. The Average clip shows them going, but the dialog just says "3 rows, under id, profit".
- **Should the axis close in after a bar is removed?** With `g,v / a,20 / b,30 / c,45 / d,99999`, Group
  by g, Average v and Remove rows where v is above 100, the story ends on an axis of 100k. The three
  bars that are left have no height to compare, though their figures are right.

Two small things in the layout: the axis cuts the minus sign off -0.000005, and at 700 wide the whole
page scrolls sideways while a clip is lifted by its handle.
