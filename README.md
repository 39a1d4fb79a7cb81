# Home Listing History Register

Sellers sometimes withdraw a stale listing and post it again, so that it looks new. This page lets a listings site's editor record homes, agents, listings, price changes and offers that fell through. It joins each home's listings into *selling efforts*, and from those it gives honest days on the market, true price cuts and a verdict on every New and Reduced badge.

It runs in the browser with no server, and keeps the register in that browser. It's written in Stet, whose pages are experimental and have been tried mostly in Chromium.

## Using it

    stet run --watch    # serves it at http://127.0.0.1:8080 (needs Node 22.15 or later)
    stet test           # runs the tests, some of them in Chromium
    stet prove          # proves the claims
    stet release        # writes the site to site/dist

A host has to serve site/dist at the top of its site, and answer an address such as /homes/7 with index.html.

A first visit shows a made-up town. Change anything in it, or start an empty register.

- **For sale** sets each listing's advertised days beside its true ones, and strikes out the badges that it hasn't earned. Its search finds an address, a neighborhood, an agent or a reference.
- **Homes** leads to each home's timeline, which can be replayed. Listings, price changes, fallen offers, withdrawals, sales and apartments are recorded there, and a form says what the rules will make of a listing or a price before it's saved. A withdrawn listing's sale is recorded from that listing's menu.
- **Neighborhoods** compares advertised and true selling times and cuts, and shows how the gap changes the answer.
- **Agents** shows who relists, and whose listings mislead.

The bar on every screen sets the gap, how long badges last, the least cut that earns Reduced, and the day to look at. The top corner has Undo and Redo, backups, the import of a site's export, and the verdicts as a spreadsheet, whose last column is each listing's reference.

## The rules

1. **A day on the market counts once,** however many listings were live. A listing counts from the day it's posted up to the day it ends, so Monday to Wednesday is two days. A day on which no listing was up never counts.
2. **A listing joins an effort** if it's posted while another of that effort's listings is up, or at most the gap after one ended, whoever the agent is. The gap is 90 days at first, and can be from 0 to 365.
3. **A completed sale always ends the effort,** for every agent, and whether or not its listing was still up. A listing that's left up stops counting and deserves no badge. One that's posted on the day of the sale, or later, starts afresh.
4. **Reduced requires a price below the lowest earlier price in the same effort.** Matching that price isn't enough, and rule 15 says how large the cut has to be. The badge lasts 30 days at first, and is lost if another listing in the effort goes lower.
5. **New is for the start of an effort,** its first 14 days unless that's changed.
6. **The whole house and each apartment have efforts of their own,** and their prices are never compared. Selling the whole house ends its apartments' efforts. Selling an apartment ends the effort to sell the house whole, but not a neighbor's. If the house's listing is left up, it's marked "An apartment has sold" and not "Already sold", and its reason names the apartment and the day.
7. **A withdrawn listing can complete a sale,** on the day of its withdrawal or later. Both stay on record, and removing either leaves the other. Its days stop at the withdrawal, but its effort stays open until the sale, whatever the gap, so a listing that's posted in between joins it and is ended by the sale. In every other way it's a sale like any other, dated when it completed. On a day before the sale, the listing is only withdrawn and the gap applies as usual.
8. **One sale has one price.** A sale or a correction is refused if it would leave the same house, or the same apartment, sold on one day at two prices. The message gives the price that's already recorded.
9. **"Apartment", "Apt", "Unit" and "#" are one word,** in an address and in an apartment's name. A space beside "#" makes no difference, and "Apt #2" is "Apt 2". Nothing else is matched, so "Flat 2" and a bare "2" stay different.
10. **A saved register that can't be read is never lost.** Every screen warns of it and offers it as a download, exactly as it was saved, until the editor discards it and confirms that.
11. **No two listings share a reference,** which is the site's own name for a listing, such as "A1". References are compared as names are, and a listing needn't have one. A backup in which two are the same is refused.
12. **Importing the same file a second time changes nothing.**
13. **An import never alters or removes anything on record,** and never records what the forms would refuse.
14. **Each home gets all of its new rows from a file, or none,** since half a history can give a false New.
15. **A listing deserves Reduced only if it made a large enough cut within the badge's days.** The least cut is a whole percentage from 0 to 20, and is 0 at first and after a reset.
    - Small cuts add up. A cut is measured from the price that last earned Reduced in that effort, for any agent and on an earlier day, or from the effort's first price if none has. Exactly the least cut is enough, with no rounding.
    - A smaller cut doesn't earn Reduced or restart its days. Nor does it cost that listing its badge, which runs out when it would have.
    - When a cut is too small, the listing's reason and the form say so, and give the highest whole-dollar price that would have been enough.
16. **The least cut changes no count of days and no New badge.** Nor does it change what a listing advertises, the "True cut" marks or the figures in Neighborhoods.
17. **Whenever a reload would lose a change to the register, the page is saying so.** Every screen warns that the register isn't saved, and offers it as a backup. The warning can't be dismissed, and goes once a save works. An import or a restored backup that wasn't saved says so.
18. **An apartment whose name begins with a compass point as a word is matched only within its own house.** So apartment E of 12 King Street isn't 12 King Street East. That goes for all 16 points, as initials or spelled out, such as W, NW or North-West. "Apt E", "E2", "E-1" and "Eastside" are matched as any other name is.
19. **No row is recorded against one home while it names another that the page knows.**

The brief left these open, so they're this page's choices:

- An offer that falls through never ends an effort, and days under offer count while the listing is up. If the listing was taken down meanwhile, the gap runs from the day the offer fell through.
- What a listing *advertises* is what it would show by itself: the days since it was posted, New if that's recent, and Reduced if its own latest change was a recent cut. An advertised selling time is that of the listing that made the sale.
- "Earlier" means on an earlier day, so two agents who cut to the same price on the same day both earn Reduced. If two start an effort on the same day, its first price is the lower one.
- A listing loses Reduced if it raises its price, or if another listing goes lower, even by a cut that's too small. A small cut of its own doesn't bring the badge back.
- A large enough cut is the one that the next is measured from, even if its listing came down that same day.
- Only a price below the lowest earlier one is called too small, and the listing says so for as long as the badge would have lasted, whether or not it advertises Reduced. If another listing went lower still on that day, the price that would have been enough is no higher than that one's.
- An agent *relists* by posting again in an effort that they've already listed in, or by bringing back a home that's off the market within the gap. So a second agent who comes after the gap hasn't relisted, even if a later sale joins the two listings.
- An entry that only repeats a listing's price isn't a change, so a cut is dated from the first entry.
- A sale that two agents record on the same day counts once, for the one who posted first, or on a tie the one who asked less. A listing can't be sold once another sale has ended it, so a sale or a correction that would leave both on record is refused, whichever was entered first.
- "An apartment has sold" names each apartment that sold on the day that the effort ended. It gives way to "Already sold" once the whole house has sold too.
- A withdrawal has to be entered before its sale, so to add one later, remove the sale first.
- A sale has to come after the day of posting, even if the listing was withdrawn that day. A listing's price can change once in a day, and the forms take dates from 1970 to today. A later date in a backup counts once that day comes. Prices are whole dollars.
- An address can be entered only once, and "12 Elm St." is taken to be "12 Elm Street". An apartment's name is compared in the same way. In any name, capitals, invisible characters and the style of a space, dash or apostrophe make no difference. The forms also refuse a home whose address is an apartment's, such as "12 Elm St, Flat 1", and the reverse, except as rule 18 says.
- If a backup or a saved register holds a home twice, or one home's apartment twice, the two are joined as it's read. The first one's spelling and neighborhood are kept, and the listings of both.
- If a backup or a saved register holds a second sale, one sale at two prices, or an apartment that's also a home, every screen warns of it until the editor puts it right. Meanwhile both sales end efforts, though only the earlier is counted or holds an effort open. The price is that of the agent who gets the sale, and the two entries have separate histories.
- If there's more than one saved register that can't be read, each has its own warning. Undo doesn't bring back one that has been discarded.
- Saving is tried again at each change, and when a register that can't be read is discarded. If another tab has changed what's saved meanwhile, this one doesn't save over it, and goes on warning. Download its backup, reload, and restore that if it's the one to keep.
- A form's forecast is for the day that will be on show once it's saved, so it allows for a later sale just when the screens do.
- Undo goes back 100 steps, until the page is reloaded or another tab changes the register. A backup holds the register, but not the gap or the badges' settings.

## Importing

The file is CSV in UTF-8, with commas or semicolons. Row 1 names the columns, in any order and capitals: Reference, Date, Event, Price, Address, Apartment, Neighborhood, Agent and Accepted. A file without the first three is refused. Other columns, blank rows and cells that an event doesn't need are ignored, except that an address is checked as below. Dates are like 2027-01-15, and prices are read as in the forms. Rows are taken by date, whatever their order.

| Event | What it needs |
|-|-|
| posted | Price, Address, Agent and any Apartment. A new home needs a Neighborhood too. |
| price, sold | Price |
| withdrawn | Nothing more |
| fell through | Accepted, the day that the offer was accepted |

- **Matching.** Homes, apartments and agents are found by the usual comparison, or else added as their earliest row spells them. A known home keeps its neighborhood. "7 Quay St #2" and "7 Quay Street" with the apartment "Apt 2" are one place, whichever came first. Agents are matched by name alone. A listing with no reference takes a new one from a "posted" row with the same place, agent and day, and if several fit, the first entered does.
- **A row is skipped** if it's already on record, repeats the price that was being asked, or withdraws a listing on or after the day of its sale.
- **A row is a problem** if it can't be read, if its reference is never posted, if it contradicts the record or another row, if two agents share its agent's name, or if a form would refuse it. Posting a known reference with another place, agent, day or price is a contradiction. A problem holds back all of the file's rows for that home and its apartments, with any agent that only they needed. A row whose reference leads to no home holds back the home in its Address cell, if it gives one.
- **A row with a price below $1,000 is a problem,** unless it's already on record, since that's what a price with bare commas is read as. Its reason gives the price, and says to put quotation marks round it. The forms still take such a price.
- **A row for any event but "posted" is a problem if it names another place** than its listing's, and that home or apartment is on record or posted in the file. Its reason gives both places, and both homes are held back. A blank or unknown address is ignored, and an apartment's row may give just its building.
- **Files are taken one at a time.** Several that are dropped together are refused, and so are several backups. The preview names the file that it read.
- **Nothing changes until the preview is confirmed,** which is one step of Undo. While the page calls its town made up or a sample, the import replaces that town.
- **The held-back rows can be downloaded** from the preview, with a Problem column, to mend and import again.

The ticket left these open, so they're this page's choices:

- On one day, a listing's posting comes first, then its price, a fallen offer, its sale and its withdrawal. Other ties go by the order of the rows.
- Two prices for one listing on one day contradict each other, even if one only repeats the old price. A price that's dated before the posting or after the listing ended is a problem, even if it's the same price.
- A price below $1,000 that only repeats the one being asked is skipped. A posting at such a price doesn't give a typed listing its reference, so type that too.
- A split price moves the cells after it, so that posting's address is looked for past the price's other pieces, and its home is held back.
- An offer is already on record if its two days are, whatever reason was typed for it.
- A reference that's posted at two homes holds back both. If a row's event can't be read, it holds back both the home that its reference leads to and the one in its Address cell.
- A row that names another place is a problem even if its event is already on record, and even if that place's posting is held back. An unknown apartment is taken to name just its building. An apartment that was entered as a home of its own has no building, so its rows can't give one that's a home too.
- A reference leads to a home if it's on record, or if a "posted" row gives it an address. A blank one leads to none. The row's Address and Apartment cells are then matched as a posting's are.
- A posting that's on record under its reference is skipped even if another agent has that name too.
- A new home takes the neighborhood of its earliest row that gives one. Rows that are held back have no say in how anything is spelled.
- An address is never taken apart. So if "7 Quay St #2" comes first, it's added as a home of its own, and the other spelling leads there.
- A place that the register has as both a home and an apartment is a problem, until the editor puts that right.
- A file is also refused if it names one of the columns twice, or if a quotation mark leaves it unclear where a row ends. One that isn't UTF-8 is refused with advice on saving it, since a guess at its accents could split a home in two.
- A file with nothing to add can't be confirmed, so it never replaces the made-up town. If Undo brings that town back, it's still called made up until the page is reloaded.
- The Problem column is empty for a row that's only held back by another.

## Limits

- A house's history doesn't follow it into its apartments, since they're different things to buy. So a stale house that's relisted as its only apartment is New at once.
- A building's sale doesn't end the effort of an apartment that was entered as a home of its own.
- An apartment whose name begins with a compass point isn't recognized at the end of an address. "12 King Street, E" or "12 King Street West Wing" is a home of its own, with a separate history and no warning, so give such a name as the apartment's.
- Two entries can't be merged by hand. When the page warns that an apartment is also a home, the listings have to be typed again under one of them.
- Other wrong prices can't be noticed, such as 4800 for 480000 in a file that's cut short.
- A file of 10,000 rows takes about a second to preview, unless thousands of its apartments are in one building. With 2,500 of them, it takes about 15 seconds.
- About 12,000 homes fit in the browser's storage of about 5 MB, if each has two listings and four rows in all. Longer histories leave room for fewer.
- A saved register that can't be read shares that storage. If it leaves no room, the register on show isn't saved until that one is discarded.

## What's proved, and what's only tested

The claims are in site/src/rules and site/src/importing, and site/src/promises carries them from the register to the lists that the screens read.

### Proved

These hold for any register, settings and day, unless a call panics or runs out of memory. They're about the register that the page is working with, and none says that the browser has saved it.

**Efforts and days**
- A listing counts for just the days that it was up, until the first sale after it was posted. An effort's days are those that any of its listings counts for, each taken once. So a day on which no listing was up never counts, even while a sale is awaited.
- Each listing in the register that has been posted is in exactly one effort, which is for its own house or apartment, and no effort has any other listing. Listings are joined just as rules 2 and 7 say, allowing for offers and sales.
- Whatever the gap, a listing that's posted between a withdrawal and its sale is in the seller's effort once that sale has come, unless it's a second sale.
- An effort's first price is the lowest that it was posted at on its first day.
- No effort reaches across a sale of that home, or of the house or apartment that rule 6 ties to it, whether or not the selling listing was still up. After the sale, none of its listings counts another day or is live.
- The reason that's given for starting afresh is true: either the sale that it names was the first since the last effort began, or the time away was as given, and longer than the gap.

**Badges**
- Each listing that's up is judged exactly once, against its own effort, and no other listing is judged.
- A listing is judged to deserve New or Reduced exactly when rules 4, 5 and 15, and the choices below them, say so of its effort. A price that's judged Reduced is never above one that any agent asked during that effort.
- A listing deserves Reduced only if it made a large enough cut itself, within the badge's days. That cut is large enough both from the effort's first price and from every price that earned Reduced on an earlier day. With a least cut of 0, any recent true cut is enough while nobody has gone lower.
- A listing's latest cut is called too small just when it's recent, below every earlier price and short of the least cut. The price that would have been enough is the highest that could have earned Reduced that day.
- The least cut changes neither a listing's days, nor its New verdict, nor what it advertises. It plays no part in joining efforts.
- If a home is relisted within the gap, with no sale between, it earns New only while the earlier listing would still be new. It earns Reduced only below the price that the earlier listing was posted at, if that was on an earlier day.
- The days and badges that a listing advertises come from its own dates and prices alone. A price is dated from the day it changed, however often it's entered again.

**Sales**
- A completed sale of a house or an apartment is counted exactly once, however many agents record it that day. One on a listing that an earlier sale had ended isn't counted, and nor is anything that wasn't recorded.
- A sale has its home's neighborhood, and the price and day that were recorded. Its advertised price is the one that the selling listing was posted at. Its advertised time runs from that posting until the listing came down, and is no longer than the true time.
- A left-up listing is found to have gone just when all that it offers has been sold since it was posted. Otherwise it's given apartments that sold on the day that its effort ended. The marks and their words are only tested.
- Each neighborhood with a sale has one summary, made from all of its sales and no others. The times and cuts in that summary are only tested.

**The register**
- No two homes have the same address, and no two apartments of a home have the same name. That holds after any change, and after a backup or a saved register is read. Joining two homes keeps each listing's agent, prices, dates and reference.
- No two listings share a reference, after any change or import. A backup or a saved register is checked for this whenever it's read.
- Every listing has an agent who is in the register, is for its home or one of that home's apartments, and has dates that agree with each other. A backup or a saved register is checked for this whenever it's read, and refused if it fails.
- A new listing is accepted whenever its agent, home and apartment are in the register, and no other listing has its reference. Adding or correcting a listing, or recording an event, puts just that on record and changes no other listing. If it's refused, the register is as it was.
- Removing a withdrawal from a listing leaves its sale, and removing the sale leaves the withdrawal.
- No change to a listing adds a second sale, which is one on a listing that another sale had already ended.
- No change to a listing gives one sale a second price.
- The page's code for discarding a saved register that can't be read runs only after the editor has said yes. That relies on Stet's experimental model of pages.

**Imports**
- An import keeps every agent, home, apartment, listing, event and reference that was on record, just as it was. The exception is the made-up town, which it replaces. Telling that town from the editor's own register is only tested.
- It leaves a register that has all the properties above, and adds no second sale or second price. It never adds an agent whose name is taken, or a home or an apartment whose address is.
- It never records a price below $1,000. The reason that's given for such a row is only tested.
- A home's rows are all taken or all held back, and those that are held back leave no trace. Finding which home a row is for is only tested.
- Every row that isn't held back is on record afterward, or is one to skip. That's checked on every import. That good rows aren't held back, and that nothing else is added, is only tested.
- A second import of the same rows changes nothing, so long as the rows that were held back are held back again. That they are is only tested.

### Only tested

The proofs stop at the lists of efforts, verdicts and sales. These are only tested:

- That each screen and the spreadsheet ask for those lists with the editor's settings and day, and show all of them. That goes for everything else that the page draws, says and saves, and for Undo.
- Which spellings count as the same address, place or name, which apartment a listing lands in when two homes are joined, and that a register with no repeats reads back unchanged.
- That the forms refuse a home whose address is an apartment's, and that the page warns of one, or of a second sale or a second price, in a backup or a saved register.
- That a sale, any other event or a correction is accepted if it breaks no rule, and which price a refusal gives. Also, that a refused listing adds no new agent.
- That the page warns whenever the register isn't saved. That's tried on drawn runs of changes, full storage, damage and another tab's saves.
- That a saved register which can't be read is kept and downloads exactly, and that discarding it removes nothing else.
- That the reasons and the forms give the price that would have been enough, that the least cut leaves Neighborhoods and the "True cut" marks alone, and that settings from before it still open.
- That an effort's address and its reason for starting afresh reach the screens with it.
- The medians, each cut as a percentage, an effort's latest price, who gets a sale that two agents record, the totals on For sale and Agents, and the order of each list.
- That no row is recorded against one home while it names another.
- Reading a file, which of its rows are skipped or are problems, and which home, agent or typed listing a row is matched with. So are the preview's figures and downloads, and that confirming saves just what was previewed.
- Reading prices and dates from a form, the forecasts, and refusing an event that contradicts the record.

Every screen and the spreadsheet are read back against a separate model that lives through the calendar a day at a time, for twelve made-up towns with their own settings and days. Reduced is also compared with that model on every day of made-up efforts, under any least cut. Other page tests compare figures and drawings with answers worked out by hand. Made-up files that overlap are imported beside a model of an editor who types their rows into the forms.

## The code

| In site/src | |
|-|-|
| rules/ | The register and the rules, with no state or views. Start with stint.stet, effort.stet, badges.stet and cuts.stet. |
| importing/ | From a file's text to the register that it would make, with no state or views. Start with plan.stet. |
| promises/ | What's proved of the whole register. None of it runs. |
| state/ | What's saved, any saved text that can't be read, the undo history and the day on show |
| views/, forms/ | The screens, and the dialogs that change the register |
| charts/, words/ | The timeline's geometry, and the page's sentences |
| sample/ | The made-up town |

A saved register is read through listing.stet, names.stet, references.stet and repeats.stet, so after a change to one of them, `stet check` may ask for a `stet accept`.

It uses Stet's look, data_table, undo, uploads, icons, dialog, toasts, menus, tooltips, shortcuts and combobox. Three parts that might have fitted are left out. The screens have addresses, so they're links and not tabs. A house has just one level of apartments, all on show, so there's no tree_view. The timeline fits its width and has a slider, so it isn't zoomable. Stet has no part for charts, so those are drawn here. The last day of a listing's gap is given only in the timeline's tooltip, which needs a pointer.
