# Home Listing History Register

Sellers sometimes withdraw a stale listing and post it again, so that it looks new. This page lets a listings site's editor record homes, agents, listings, price changes and offers that fell through. It joins each home's listings into *selling efforts*, and from those it gives honest days on the market, true price cuts and a verdict on every New and Reduced badge.

It runs in the browser with no server, and keeps the register there. It's written in Stet, whose pages are experimental and have been tried mostly in Chromium.

After the example come [the rules](#the-rules), [the limits](#limits), [what's proved](#whats-proved) and [a guide to the code](#the-code).

## An example

1. Run `stet run --watch`, which needs Node 22.15 or later, and open http://127.0.0.1:8080. A first visit shows a made-up town, which your import will replace.
2. Save these lines as listings.csv.

```csv
Reference,Date,Event,Price,Address,Apartment,Neighborhood,Agent
A1,2026-03-02,posted,500000,12 Elm Street,,Elmwood,Ann Lee
A1,2026-04-01,price,480000
A1,2026-05-01,withdrawn
B2,2026-06-01,posted,495000,12 Elm St.,,Elmwood,Bob Ray
B2,2026-06-08,price,485000
C3,2026-06-03,posted,300000,9 Pine Road,,Elmwood,Ann Lee
C3,2026-06-09,price,290000
```

3. Open the "Backups and files" menu, which is the box in the top corner, and choose "Import a spreadsheet (CSV)". Choose the file, read the preview and press Import.
4. Set "As of" to June 10, 2026. For sale then shows these two listings.

| Home | Advertised | True | Badges |
|-|-|-|-|
| 12 Elm Street | 9 days | 69 days | New (not deserved), Reduced (not deserved) |
| 9 Pine Road | 7 days | 7 days | New, Reduced |

12 Elm Street came back 31 days after it was withdrawn, so it's still the same effort, and its first 60 days count. Its cut to $485,000 earns nothing, since it was offered at $480,000 in April. Both of its badges are struck out. 9 Pine Road is what it seems.

## The screens

- **For sale** sets each listing's advertised days beside its true ones, and gives the reason for each verdict. Its search finds an address, a neighborhood, an agent or a reference.
- **Homes** leads to each home's timeline, which can be replayed. Listings, their events and apartments are recorded there. A withdrawn listing's sale is recorded from that listing's menu.
- **Neighborhoods** compares advertised and true selling times and cuts, and shows how the gap changes the answer.
- **Agents** shows who relists, and whose listings mislead.

The bar on every screen sets the gap, how long badges last, the least cut that earns Reduced, and the day to look at. The top corner has Undo and Redo. Its menu also has backups, starts an empty register, and downloads the verdicts as a spreadsheet, whose last column is each listing's reference.

## The rules

The first three are the brief's, from SPEC.md.

1. **A day on the market counts once,** however many listings were live.
2. **Reduced requires a price below the lowest earlier price in the same effort.**
3. **A completed sale always ends the effort.**

### Days and efforts

- A listing counts from the day it's posted up to the day it ends, so Monday to Wednesday is two days. A day on which no listing was up never counts.
- A listing joins an effort if it's posted while another of that effort's listings is up, or at most the *gap* after one ended, whoever the agent is. The gap is 90 days at first, and can be from 0 to 365.
- An offer that falls through never ends an effort, and days under offer count while the listing is up. If the listing was taken down meanwhile, the gap runs from the day the offer fell through.
- The whole house and each apartment have efforts of their own, and their prices are never compared.
- What a listing *advertises* is what it would show by itself: the days since it was posted, New if that's recent, and Reduced if its own latest change was a recent cut. An advertised selling time is that of the listing that made the sale.
- An agent *relists* by posting again in an effort that they've already listed in, or by bringing back a home that's off the market within the gap. So a second agent who comes after the gap hasn't relisted, even if a later sale joins the two listings.

### New and Reduced

- New is for an effort's first 14 days, and Reduced lasts 30 days from the cut that earned it. Both can be changed.
- Matching an earlier price isn't a cut. "Earlier" means on an earlier day, so two agents who cut to the same price on the same day both earn Reduced. An entry that only repeats a listing's price isn't a change, so a cut is dated from the first entry.
- A listing deserves Reduced only if it made a large enough cut itself, within those days. The *least cut* is a whole percentage from 0 to 20, and is 0 at first and after a reset. Exactly the least cut is enough, with no rounding.
- Small cuts add up. A cut is measured from the price that last earned Reduced in that effort, for any agent and on an earlier day, even if that listing came down the same day. If none has, it's measured from the effort's first price, which is the lower one if two agents started on the same day.
- A listing loses Reduced if it raises its price, or if another listing in the effort goes lower, even by a cut that's too small. A small cut of its own doesn't earn the badge, restart its days, lose it or bring it back.
- A price that's below the lowest earlier one, but short of the least cut, is called too small. The form says so, and so does the listing for as long as the badge would have lasted, whether or not it advertises Reduced. Both give the highest whole-dollar price that would have been enough, which is no higher than any that another listing set that day.
- The least cut changes no count of days and no New badge. Nor does it change what a listing advertises, the "True cut" marks or the figures in Neighborhoods.

### Sales

- A sale ends the effort for every agent, whether or not its listing was still up. A listing that's left up stops counting, deserves no badge and is marked "Already sold". One that's posted on the day of the sale, or later, starts afresh.
- Selling the whole house ends its apartments' efforts. Selling an apartment ends the effort to sell the house whole, but not a neighbor's. If the house's listing is left up, it's marked "An apartment has sold" until the whole house has sold too, and its reason names the day that the effort ended and each apartment that sold then.
- A withdrawn listing can complete a sale, on the day of its withdrawal or later. Its days stop at the withdrawal, but its effort stays open until the sale, whatever the gap, so a listing that's posted in between joins it and is ended by the sale. In every other way it's a sale like any other, dated when it completed. On a day before the sale, the listing is only withdrawn and the gap applies as usual.
- The withdrawal and the sale both stay on record, and removing either leaves the other. The withdrawal has to be entered first, so to add one later, remove the sale.
- A sale that two agents record on the same day counts once, for the one who posted first, or on a tie the one who asked less.
- A listing can't be sold once another sale has ended it, and the same house or apartment can't be sold on one day at two prices. A sale or a correction that would leave either on record is refused, whichever was entered first. The refusal of a second price gives the one that's already recorded.

### Addresses and names

- In any name, capitals, invisible characters and the style of a space, dash or apostrophe make no difference.
- An address can be entered only once, and "12 Elm St." is taken to be "12 Elm Street". An apartment's name is compared in the same way.
- "Apartment", "Apt", "Unit" and "#" are one word, in an address and in an apartment's name. A space beside "#" makes no difference, and "Apt #2" is "Apt 2". Nothing else is matched, so "Flat 2" and a bare "2" stay different.
- An apartment's name is read as the end of its address, so "7 Quay St #2" and Apt 2 of 7 Quay Street are one place. The forms refuse whichever of the two comes second.
- The exception is a name that begins with a compass point as a word, which is matched only within its own house. So apartment E of 12 King Street isn't 12 King Street East. That goes for all 16 points, as initials or spelled out, such as W, NW or North-West. "Apt E", "E2", "E-1" and "Eastside" are matched as any other name is.
- A *reference* is the site's own name for a listing, such as "A1". A listing needn't have one, but no two share one. References are compared as names are.

### The forms

- The forms take whole dollars, and dates from 1970 to today. A listing's price can change once in a day. A sale has to come after the day of posting, even if the listing was withdrawn that day.
- A form says what the rules will make of a listing or a price before it's saved. That forecast is for the day that will then be on show, so it allows for a later sale just when the screens do.

### Saving, Undo and backups

- Whenever a reload would lose a change, every screen warns that the register isn't saved, and offers it as a backup. The warning can't be dismissed, and goes once a save works. An import or a restored backup that wasn't saved says so.
- Saving is tried again at each change, and when an unreadable register is discarded. If another tab has changed what's saved meanwhile, this one doesn't save over it, and goes on warning. Download its backup, reload, and restore that if it's the one to keep.
- A saved register that can't be read is never lost. Each has its own warning on every screen, which offers it as a download, exactly as it was saved, until the editor discards it and confirms that. Undo doesn't bring it back.
- Undo goes back 100 steps, until the page is reloaded or another tab changes the register.
- A backup holds the register, but not the gap or the badges' settings. One in which two references are the same is refused, and so are several that are dropped together. A date in it that's later than today counts once that day comes.
- If a backup or a saved register holds a home twice, or one home's apartment twice, the two are joined as it's read. The first one's spelling and neighborhood are kept, and the listings of both.
- If it holds a second sale, one sale at two prices, or an apartment that's also a home, every screen warns of that until the editor puts it right. Meanwhile both sales end efforts, though only the earlier is counted or holds an effort open. The price is that of the agent who gets the sale, and the two entries have separate histories.

### Importing

Four things hold for every import.

- Importing the same file a second time changes nothing.
- An import never alters or removes anything on record, and never records what the forms would refuse.
- Each home gets all of its new rows from a file, or none, since half a history can give a false New.
- No row is recorded against one home while it names another that the page knows.

**The file** is CSV in UTF-8, with commas or semicolons. Row 1 names the columns, in any order and capitals: Reference, Date, Event, Price, Address, Apartment, Neighborhood, Agent and Accepted. Dates are like 2027-01-15, and prices are read as in the forms. Other columns and blank rows are ignored, and so are the cells that an event doesn't need, apart from its place.

| Event | What it needs |
|-|-|
| posted | It needs a Price, an Address, an Agent and any Apartment. A new home needs a Neighborhood too. |
| price, sold | It needs a Price. |
| withdrawn | It needs nothing more. |
| fell through | It needs Accepted, the day that the offer was accepted. |

A file is refused if it lacks one of the first three columns or names a column twice, if a quotation mark leaves it unclear where a row ends, or if it's dropped together with another. One that isn't UTF-8 is refused with advice on saving it, since a guess at its accents could split a home in two.

**Rows are taken by date,** whatever their order. On one day, a listing's posting comes first, then its price, a fallen offer, its sale and its withdrawal. Other ties go by the order of the rows.

**Homes, apartments and agents are matched** as [above](#addresses-and-names), and agents by name alone. A new one is spelled as in its earliest row that isn't held back. A known home keeps its neighborhood, and a new one takes the earliest that's given. An address is never taken apart, so if "7 Quay St #2" comes first, it's added as a home of its own, and the other spelling leads there. A listing with no reference takes a new one from a posting with the same place, agent and day, and if several fit, the first entered does.

**A row is skipped** if it's already on record, repeats the price that was being asked, or withdraws a listing on or after the day of its sale. An offer is on record if its two days are, whatever reason was typed for it.

**A row is a problem** in each of these cases.

- It can't be read, its reference is never posted, or a form would refuse it.
- It contradicts the record or another row. That includes posting a known reference with another place, agent, day or price, giving a listing two prices on one day, and dating a price before the posting or after the listing ended. Those prices are problems even if they only repeat the old one.
- Two agents share its agent's name, unless that posting is already on record under its reference.
- Its place is in the register as both a home and an apartment.
- Its price is below $1,000, and it isn't one to skip. A price with bare commas is read as such a price, so the reason gives what was read, and says to put quotation marks round it. The forms still take such a price, but a posting at it doesn't give a typed listing its reference, so type that too.
- It isn't a posting, and names a place other than its listing's that's on record or posted in the file. That's so even if its event is on record, or that place's posting is held back. The reason gives both places. A blank or unknown address is ignored, and an unknown apartment is taken to name just its building. An apartment's row may give just its building, but one that was entered as a home of its own has no building, so its rows can't give one that's a home too.

**A problem holds back** all of the file's rows for its home and that home's apartments, with any agent that only they needed.

- A reference leads to a home if it's on record, or if a posting gives it an address. A blank one leads to none. A row whose reference leads to none holds back the home in its Address and Apartment cells, which are matched as a posting's are.
- Both homes are held back if a reference is posted at two, if a row names another place, or if a row's event can't be read and its reference and its address lead to different homes.
- A split price moves the cells after it, so that posting's address is looked for past the price's other pieces.

**Nothing changes until the preview is confirmed,** which is one step of Undo. The preview names the file that it read, and a file with nothing to add can't be confirmed. The held-back rows can be downloaded from it, to mend and import again. They have a Problem column, which is empty for a row that's only held back by another.

While the page calls its town made up or a sample, a confirmed import replaces that town. If Undo brings the town back, it's still called made up until the page is reloaded.

## Limits

### Telling places apart

- A house's history doesn't follow it into its apartments, since they're different things to buy. So a stale house that's relisted as its only apartment is New at once.
- A stale home also earns New if it comes back under a spelling that isn't matched, such as "2" for "Apt 2", or "3 O´Neil Road" with an accent for its apostrophe. Only the preview's list of new addresses hints at it.
- An apartment that's named in both cells, as "7 Quay St #2" and "Apt 2", is added as a new place, and so can earn New.
- An apartment whose name begins with a compass point isn't recognized at the end of an address. "12 King Street, E" or "12 King Street West Wing" is a home of its own, with a separate history and no warning, so give such a name as the apartment's.
- An import joins two homes without a word if their addresses match, as "400 E Street" and "400 East Street" do, or "5 Main Street" in two neighborhoods.
- A building's sale doesn't end the effort of an apartment that was entered as a home of its own.
- Two entries can't be merged by hand. When the page warns that an apartment is also a home, the listings have to be typed again under one of them.
- Correcting "elmwood" to "Elmwood" is silently ignored while another home has that neighborhood. A backup that's edited to hold both spellings gives two rows in Neighborhoods.

### Badges and verdicts

- A dollar can take a rival's badge. A listing that's posted $1 lower costs the other its Reduced, whatever the least cut, even if it's withdrawn the same day.
- The verdicts' spreadsheet has no byte order mark, so Excel may garble its accents.

### Imports

- A posting at `$500,000.00` with no quotation marks is a problem, but its address is lost among the moved cells. So its home isn't held back, and a relisting in that file earns New.
- A wrong price of $1,000 or more can't be noticed, such as 4800 for 480000 in a file that's cut short. The preview shows no prices, and the mended file is held back until the wrong price is removed by hand.
- A wrong price that's removed by hand comes back with the next file that still has its row, and can earn Reduced again.
- Two stray quotation marks, such as `"Must see` in one row and `TV 55"` in a later one, make one cell of all that's between them. Those rows vanish with no problem shown.
- A home that was held back is forgotten by the next file, so a relisting there goes in without its history and can earn New.
- Files that come out of order can leave the wrong price. If a row is skipped for repeating the price, and a later file adds a cut before its day, that cut stands until the first file is imported again.
- Once an agent's name is corrected, a file that repeats their postings under the old name has those homes held back, with the misleading advice that a relisting needs its own reference.
- An import is mixed into the sample town after "Load the sample town", or after Undo and a reload have brought that town back. Nothing then says that the town is made up.
- A file of 10,000 rows takes about a second to preview, unless thousands of its apartments are in one building. With 2,500 of them, it takes about 15 seconds.

### Storage and tabs

- About 12,000 homes fit in the browser's storage of about 5 MB, if each has two listings and four rows in all. Longer histories leave room for fewer.
- An unreadable register shares that storage. If it leaves no room, the register on show isn't saved until that one is discarded.
- The settings can be lost, and the verdicts then change. Restoring a backup doesn't mention that it has none, and a browser that's killed can forget one that was just set.
- A form that's left open undoes another tab's correction of the same listing when it's saved, and neither tab says so.
- The question before the register is replaced says that Undo works until the page is closed or reloaded. It doesn't say that a change in another tab ends that too, and the old register is then gone.

## What's proved

These hold for any register, settings and day, unless a call panics or runs out of memory. They're about the register that the page is working with, and none says that the browser has saved it.

**Efforts and days**

- A listing counts for just the days that it was up, until the first sale after it was posted. An effort counts each of its listings' days once, and no others.
- Each posted listing is in exactly one effort, for its own house or apartment, and listings are joined just as the rules say. An effort's first price is the lowest that it was posted at on its first day.
- No effort reaches across a sale that should end it, whether or not the selling listing was still up. The reason that's given for starting afresh is true.

**Badges**

- Each listing that's up is judged once, against its own effort, and deserves New or Reduced exactly when the rules say so. What it advertises comes from its own dates and prices alone.
- A price that's judged Reduced is never above one that any agent asked during that effort, and takes a large enough cut from both the first price and every price that earned Reduced on an earlier day.
- A cut is called too small just when the rules say so, and the price that would have been enough is the highest that could have earned Reduced that day. The least cut changes no days, no New verdict and nothing that's advertised.
- A home that's relisted within the gap, with no sale between, earns New only while the earlier listing would still be new. It earns Reduced only below the price that the earlier listing was posted at, if that was on an earlier day.

**Sales**

- Each recorded sale is counted exactly once, however many agents record it that day, unless an earlier sale had ended its listing. Nothing else is counted.
- A sale has its home's neighborhood, and the price and day that were recorded. Its advertised price and time are the selling listing's, and that time is no longer than the true one. Each neighborhood's summary is made from all of its sales and no others.
- A left-up listing is found to have gone just when all that it offers has been sold since it was posted. Otherwise it's given apartments that sold on the day that its effort ended.

**The register**

- No two homes have the same address, nor two apartments of a home the same name, even after a backup is read. Joining two homes keeps each listing's agent, prices, dates and reference.
- No two listings share a reference, and each has a known agent, a known place and dates that agree. A backup or a saved register is checked for these whenever it's read.
- A new listing is accepted whenever its agent and place are known and its reference is free. Adding or correcting a listing, or recording an event, puts just that on record, or else changes nothing.
- No change to a listing sells one that another sale had ended, or gives one sale a second price. Removing a withdrawal leaves its sale, and removing the sale leaves the withdrawal.
- The code that discards an unreadable register runs only after the editor has said yes. That relies on Stet's experimental model of pages.

**Imports**

- An import keeps all that was on record, apart from the made-up town, and leaves a register that has the properties above. It never records a price below $1,000, an agent whose name is taken or a place whose address is.
- A home's rows are all taken or all held back, and those that are held back leave no trace. Finding which home a row is for is only tested.
- Every row that isn't held back is on record afterward, or is one to skip. That's checked on every import. That good rows aren't held back, and that nothing else is added, is only tested.
- A second import of the same rows changes nothing, so long as the rows that were held back are held back again. That they are is only tested.

## What's only tested

The proofs stop at the lists of efforts, verdicts and sales. Tests alone cover the rest.

- **The screens.** It's only tested that each screen and the spreadsheet ask for those lists with the editor's settings and day, and show all of them. So is everything else that the page draws, says and saves, such as an effort's address, the reasons, the marks on a left-up listing, the forecasts and Undo.
- **The figures.** The medians, the times and cuts in a neighborhood's summary, an effort's latest price, who gets a sale that two agents record, the totals on For sale and Agents, and the order of each list are only tested. So is that the least cut leaves Neighborhoods and the "True cut" marks alone.
- **Names.** Tests cover which spellings count as the same, which apartment a listing lands in when two homes are joined, and that a register with no repeats reads back unchanged.
- **The forms.** Tests cover reading prices and dates, and refusing a home whose address is an apartment's or an event that contradicts the record. They also check that a sale, any other event or a correction is accepted if it breaks no rule, which price a refusal gives, and that a refused listing adds no new agent.
- **Saving.** That the page warns whenever the register isn't saved is tried on drawn runs of changes, full storage, damage and another tab's saves. Tests also check that an unreadable register is kept and downloads exactly, that discarding it removes nothing else, that older settings still open, and that the page warns of entries that disagree.
- **Importing.** Tests cover reading a file, which rows are skipped or are problems and why, and which home, agent or typed listing a row is matched with. They also check that no row is recorded against one home while it names another, that the made-up town is told from the editor's own register, that the preview's figures and downloads are right, and that confirming saves just what was previewed.

Every screen and the spreadsheet are read back against a separate model that lives through the calendar a day at a time, for twelve made-up towns with their own settings and days. Reduced is also compared with that model on every day of made-up efforts, under any least cut. Made-up files that overlap are imported beside a model of an editor who types their rows into the forms. Other page tests have answers that were worked out by hand, and one runs the example above.

## The code

    stet test       # runs the tests, some of them in Chromium
    stet prove      # proves the claims
    stet release    # writes the site to site/dist

A host has to serve site/dist at the top of its site, and answer an address such as /homes/7 with index.html.

| In site/src | What it holds |
|-|-|
| rules/ | The register and the rules, with their claims and no state or views. Start with stint.stet, effort.stet, badges.stet and cuts.stet. The changes to a register are in rules/register/. |
| importing/ | The steps from a file's text to the register that it would make, with their claims. Start with plan.stet. |
| promises/ | Claims that carry the others from the register to the lists that the screens read. None of it runs. |
| state/ | What's saved, any unreadable registers, the undo history and the day on show. Start with desk.stet. |
| views/, forms/ | The screens, and the dialogs that change the register. |
| charts/, words/ | The timeline's geometry, and the page's sentences. |
| sample/ | The made-up town. |

The tests share their helpers through rules/builders.tests, importing/files.tests, views/browsing.tests and views/small_town.tests. The two models are views/slow_model.tests and importing/slow_import.tests. Keep those, and every spec function, apart from the code that they check.

A saved register is read through listing.stet, names.stet, references.stet, repeats.stet and register/saved.stet, so after a change to one of them, `stet check` may ask for a `stet accept`.

The page uses Stet's look, data_table, undo, uploads, icons, dialog, toasts, menus, tooltips, shortcuts and combobox. Three parts that might have fitted are left out. The screens have addresses, so they're links and not tabs. A house has just one level of apartments, all on show, so there's no tree_view. The timeline fits its width and has a slider, so it isn't zoomable. Stet has no part for charts, so those are drawn here. The last day of a listing's gap is given only in the timeline's tooltip, which needs a pointer.
