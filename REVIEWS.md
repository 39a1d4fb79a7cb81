# Reviews

## January 9, 2027, at eba87e8

One bug, in saving. None was found in the efforts, the days or the badges. Everything below was seen on the page, with the tests' clock at Mar 1, 2027. Rows of a file follow this first row:

    Reference,Date,Event,Price,Address,Apartment,Neighborhood,Agent,Accepted

### What was tried

- **The rules.** 1,000 made-up homes were imported in shuffled rows, with two agents, apartments, ties, small cuts, rises, fallen offers and sales after a withdrawal. Under 48 choices of settings and day, all 19,004 downloaded verdicts agreed with a new model that goes a day at a time. A second import added nothing.
- **Files.** Byte order marks, semicolons, old Mac line ends, stray quotation marks, two files run together, a file cut short, invisible characters, 60,000 rows, and a building of 500 apartments.
- **Saved work.** Replacing the register and getting it back by Undo and from a backup, a backup cut short, an unreadable register, full storage, two tabs, and midnight during a preview.
- **The page.** Double clicks, Ctrl+Z in a field and behind a dialog, odd addresses, and 20 sessions of random steps.

### Bug: once the notice of a failed save is dismissed, later work is lost with no warning

**Input,** in Chromium:

1. In an empty register, import one home.
2. Import more than the browser can store. This took 15,000 homes, each with the four rows below, where `n` runs from 1 to 15,000. With 10,000 homes the register is 4.3 MB, and fits.

       An,2026-10-01,posted,500000,n Long Road,,Area,Ann Lee
       An,2026-11-01,price,480000
       An,2026-12-01,sold,470000
       Bn,2027-02-24,posted,490000,n Long Road,,Area,Ann Lee

3. The page says both "Imported the file" and "Your changes couldn't be saved on this device". Press Dismiss.
4. Ten minutes later, import `C3,2027-02-20,posted,300000,5 Oak Road,,Elmwood,Cy Dunn`, and add the home 9 Pine Road by its form. Then reload.

**The right answer.** Each change in step 4 is either saved, or the page says that it wasn't. The editor was told of one failure, and can't tell that nothing has been saved since.

**What it did.** The second import said only "Imported the file. Undo takes it back.", and 9 Pine Road opened as usual. There was no warning. After the reload, only the home from step 1 was left.

The same happens beside a saved register that can't be read. With 3 MB of such text, start an empty register, press Dismiss and add a home. Nothing says that it wasn't saved, and a reload loses it. README.md's last limit promises that "the page says that changes can't be saved, until it's discarded".

### For the owner to decide

README.md or a ticket allows most of these, but each could hurt an editor. The worst come first.

1. **A price that's cut in two goes in without a word.** After a posting at $500,000, `A1,2027-02-20,price,480,000,,,,,` records $480, which deserves Reduced. A spreadsheet would have quoted the price, but the import dialog's own example is "450,000", and this row has more cells than there are headings. A file that's cut short at `A1,2027-02-20,price,4800` does likewise. The preview shows no prices, and the mended file is then held back until the wrong price is removed by hand.
2. **Correcting an agent's name blocks the export.** Import A1 by Ann Lee, and rename her Ann Lee-Park. The next file repeats A1's posting and adds its sale. Both rows are held back, with the advice "A relisting needs its own reference", and A1 stays for sale.
3. **A stale home can still earn New.** One that had been up since June and was withdrawn on Feb 23 was New on Feb 24, with 5 true days, when the house came back as its apartment "Main", and when "Apt 2" came back as "2". So was one that came back as "3 O´Neil Road", with an accent for its apostrophe. Only the preview's new addresses hint at it.
4. **A dollar can take a rival's badge.** With a least cut of 2%, Ann cuts $500,000 to $450,000 on Feb 20. Bob posts at $449,999 on Feb 22 and withdraws that day. Ann loses Reduced, though hers is the only listing up.
5. **A building's sale leaves "7 Quay St #2" for sale,** if that was entered as a home of its own. It's still counting days, and "is what it seems".
6. **An import is mixed into the sample town** after "Load the sample town", or after Undo and a reload have brought it back. Nothing then says that the town is made up, so its listings stand beside the real ones.
7. **A form that's left open undoes another tab's correction.** One tab opens "Correct the listing", and another corrects the price to $510,000. The first changes only the reference and saves. The price is $500,000 again, and neither tab says so.
8. **Two stray quotation marks can hide rows.** If one row's note is `"Must see` and a later one's is `TV 55"`, that's one cell by CSV's rules. The rows between vanish with no problem shown, which gave a relisting New.
9. **Files that come out of order can leave the wrong price.** A row that repeats $500,000 on Feb 20 is skipped. If a later file adds a cut to $480,000 on Feb 10, the listing deserves Reduced until the first file is imported again.
10. **Small things.** The verdicts lack the byte order mark that the held-back rows have, to keep Excel from garbling accents. Correcting "elmwood" to "Elmwood" is silently ignored while another home has it. A backup that's edited to hold both spellings gives two rows in Neighborhoods.

## January 9, 2027, a second look, at 7d8e0b3

One new bug, in telling places apart. The bug above is still open, since no code has changed. Everything below was seen in the released site, in Chromium, with today as Jan 9, 2027 and the usual settings. Files have the same first row as above.

### What was tried

This review went where the first didn't, and found nothing wrong in these:

- **The other screens' figures.** 240 made-up homes were imported, with 653 listings, apartments, ties, fallen offers and sales after a withdrawal. Under 20 choices of gap and day, a new model agreed with Homes' listings, days and prices, Neighborhoods' medians and gap columns, and Agents' listings, relistings, sales and "Up now".
- **Real keys.** Dates typed a digit at a time, Enter, Tab and Escape among the neighborhood's suggestions, and Ctrl+Z after the focused button has gone.
- **The browser.** Killing it a second after an import, storage that's blocked, coming Back to a tab after another has changed the register, four time zones from UTC−11 to UTC+14, and a screen 360 pixels wide.
- **A long session.** In a register of 10,000 homes, 105 changes took about a second each, and the page's memory stayed under 50 MB.
- **Odd entries.** Filters on neighborhoods with punctuation, mending a held-back file whose cells look like formulas, the forecasts when a listing is corrected, Jan 1, 1970, and the largest and smallest prices.

### Bug: apartment E of 12 King Street is taken for the house at 12 King Street East

**Input.** Import these two rows, in one file or in two:

    A1,2026-06-01,posted,900000,12 King Street East,,Corktown,Ann Lee
    B1,2027-01-05,posted,300000,12 King Street,E,Old Town,Bob Ray

Then import `B1,2027-01-08,sold,295000`.

**The right answer.** These are two places. B1 is an apartment in a building on another street, and its row gives "E" in the Apartment cell. So it deserves New and not Reduced, with 4 true days, as it does if that cell says "D". Its sale has nothing to do with A1. SPEC.md joins listings only into one home's effort, and README.md's "Matching" finds or adds the apartment that a row names. If the page can't tell the two apart, it should at least call the row a problem.

**What it did.** The preview showed no problem, and added no apartment. B1 went in as a listing of the whole house at 12 King Street East, in Corktown. It lost New, was given 222 true days, and earned Reduced for being "$600,000 below its lowest earlier price". The downloaded verdicts said the same.

After the sale, Ann's unsold house was marked "Already sold" and stopped counting days. Neighborhoods gave Corktown a sale that took 221 days, with a true cut of 67.2%.

It happens the other way round too. With apartment "W" of 12 King Street on record, a house that's posted at 12 King Street West goes in as that apartment. The forms don't get round it. "Add a home" refuses that house with "12 King Street, W is already in the register. Add the listing there", and "Add an apartment" refuses "E" in the same way.

### For the owner to decide

These are new since the list above. The worst come first.

1. **A row can sell a home other than the one that it names.** With A1 at 12 Elm Street and A2 at 9 Pine Road, `A1,2027-01-05,sold,290000,9 Pine Road,,Elmwood,Bob Ray` has a slip in its reference. It sells 12 Elm Street, with no problem shown. README.md says that such a row's Address cell isn't needed, but here it shows the slip.
2. **Of two files that are dropped together, one is ignored without a word.** The preview doesn't name the file that it read. Where the first had a relisting and the second its earlier history, the page said "Imported the file", and gave New and 4 true days in place of 219.
3. **A home that was held back is forgotten by the next file.** One file's posting in June and withdrawal on Jan 2 were held back for a misspelled date. The next file's relisting on Jan 5 went in, and earned New. That's the half a history that rule 14 guards against, and nothing recalls the missing rows.
4. **Two homes can be joined without a word.** "5 Main Street" in Southfield goes into "5 Main Street" in Northfield, though its row gives the other neighborhood. "400 E Street" goes into "400 East Street". Each time, a new $300,000 listing lost New and earned Reduced against a $900,000 house. The preview lists only new addresses, so it names neither.
5. **A wrong price that's removed by hand comes back** with the next export that still has its row, and earns Reduced again. The preview only counts it among the "Later events".
6. **An apartment that's named in both cells is a new place.** "7 Quay St #2" was withdrawn on Jan 2, and came back on Jan 5 with the same Address and "Apt 2" in its Apartment cell. It was added as "7 Quay St #2, Apt 2", and earned New. The preview does list that address.
7. **The settings can be lost, and the verdicts then change.** A backup leaves them out, as README.md says, but restoring it doesn't mention that. In a fresh browser, a least cut of 2% was 0 again, and a $1 cut earned Reduced. Killing the browser just after the gap was set lost the gap too, though the register survived.
8. **"Replace the register" promises more than Undo keeps.** It says that Undo works "until this page is closed or reloaded". Any change to the register in another tab also ends that, and the old register is then gone. README.md says so, but the dialog doesn't.
