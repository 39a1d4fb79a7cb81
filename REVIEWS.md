# Reviews

## January 9, 2027, at eba87e8

One bug, in saving. None was found in the efforts, the days or the badges. Everything below was seen on the page, with the tests' clock at Mar 1, 2027. Rows of a file follow this first row:

    Reference,Date,Event,Price,Address,Apartment,Neighborhood,Agent,Accepted

### What was tried

- **The rules.** 1,000 made-up homes were imported in shuffled rows, with two agents, apartments, ties, small cuts, rises, fallen offers and sales after a withdrawal. Under 48 choices of settings and day, all 19,004 downloaded verdicts agreed with a new model that goes a day at a time. A second import added nothing.
- **Files.** Byte order marks, semicolons, old Mac line ends, stray quotation marks, two files run together, a file cut short, invisible characters, 60,000 rows, and a building of 500 apartments.
- **Saved work.** Replacing the register and getting it back by Undo and from a backup, a backup cut short, an unreadable register, full storage, two tabs, and midnight during a preview.
- **The page.** Double clicks, Ctrl+Z in a field and behind a dialog, odd addresses, and 20 sessions of random steps.

### Bug: once the notice of a failed save is dismissed, later work is lost with no warning

**Input,** in Chromium:

1. In an empty register, import one home.
2. Import more than the browser can store. This took 15,000 homes, each with the four rows below, where `n` runs from 1 to 15,000. With 10,000 homes the register is 4.3 MB, and fits.

       An,2026-10-01,posted,500000,n Long Road,,Area,Ann Lee
       An,2026-11-01,price,480000
       An,2026-12-01,sold,470000
       Bn,2027-02-24,posted,490000,n Long Road,,Area,Ann Lee

3. The page says both "Imported the file" and "Your changes couldn't be saved on this device". Press Dismiss.
4. Ten minutes later, import `C3,2027-02-20,posted,300000,5 Oak Road,,Elmwood,Cy Dunn`, and add the home 9 Pine Road by its form. Then reload.

**The right answer.** Each change in step 4 is either saved, or the page says that it wasn't. The editor was told of one failure, and can't tell that nothing has been saved since.

**What it did.** The second import said only "Imported the file. Undo takes it back.", and 9 Pine Road opened as usual. There was no warning. After the reload, only the home from step 1 was left.

The same happens beside a saved register that can't be read. With 3 MB of such text, start an empty register, press Dismiss and add a home. Nothing says that it wasn't saved, and a reload loses it. README.md's last limit promises that "the page says that changes can't be saved, until it's discarded".

### For the owner to decide

README.md or a ticket allows most of these, but each could hurt an editor. The worst come first.

1. **A price that's cut in two goes in without a word.** After a posting at $500,000, `A1,2027-02-20,price,480,000,,,,,` records $480, which deserves Reduced. A spreadsheet would have quoted the price, but the import dialog's own example is "450,000", and this row has more cells than there are headings. A file that's cut short at `A1,2027-02-20,price,4800` does likewise. The preview shows no prices, and the mended file is then held back until the wrong price is removed by hand.
2. **Correcting an agent's name blocks the export.** Import A1 by Ann Lee, and rename her Ann Lee-Park. The next file repeats A1's posting and adds its sale. Both rows are held back, with the advice "A relisting needs its own reference", and A1 stays for sale.
3. **A stale home can still earn New.** One that had been up since June and was withdrawn on Feb 23 was New on Feb 24, with 5 true days, when the house came back as its apartment "Main", and when "Apt 2" came back as "2". So was one that came back as "3 O´Neil Road", with an accent for its apostrophe. Only the preview's new addresses hint at it.
4. **A dollar can take a rival's badge.** With a least cut of 2%, Ann cuts $500,000 to $450,000 on Feb 20. Bob posts at $449,999 on Feb 22 and withdraws that day. Ann loses Reduced, though hers is the only listing up.
5. **A building's sale leaves "7 Quay St #2" for sale,** if that was entered as a home of its own. It's still counting days, and "is what it seems".
6. **An import is mixed into the sample town** after "Load the sample town", or after Undo and a reload have brought it back. Nothing then says that the town is made up, so its listings stand beside the real ones.
7. **A form that's left open undoes another tab's correction.** One tab opens "Correct the listing", and another corrects the price to $510,000. The first changes only the reference and saves. The price is $500,000 again, and neither tab says so.
8. **Two stray quotation marks can hide rows.** If one row's note is `"Must see` and a later one's is `TV 55"`, that's one cell by CSV's rules. The rows between vanish with no problem shown, which gave a relisting New.
9. **Files that come out of order can leave the wrong price.** A row that repeats $500,000 on Feb 20 is skipped. If a later file adds a cut to $480,000 on Feb 10, the listing deserves Reduced until the first file is imported again.
10. **Small things.** The verdicts lack the byte order mark that the held-back rows have, to keep Excel from garbling accents. Correcting "elmwood" to "Elmwood" is silently ignored while another home has it. A backup that's edited to hold both spellings gives two rows in Neighborhoods.
