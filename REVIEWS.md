# Reviews

## 2027-01-08, of a74196a

I read the rules, the matcher and the views, and drove the released site in Chromium. I tried moves between merges and splits, marks through merges, importing twice, odd CSV, amounts and dates, another language and time zone, double clicks, shortcuts in dialogs, two tabs, full storage, a backup and a saved book cut short, Restore and Undo, and books of up to 5,000 companies. No merge, move or split lost a record, no marked pair was suggested, and nothing was deleted unconfirmed.

### Bugs, worst first

**1. A sheet whose companies share a street crashes the page, and the book can't be opened again.**

- Input: in a book that has some companies, import a sheet with the headings `Company,Street` and the 5,000 rows `Customer 1,Not provided` to `Customer 5000,Not provided`.
- Right: it's imported in seconds, or refused, and the book still opens. It's far below the 5 MB that README.md allows. With the streets blank, the same sheet takes 5 seconds.
- Seen: the preview says "This adds 5,000 companies", with no warning. After Import, the tab hangs for 81 seconds and crashes. The import has been saved, so each new tab, at / or /contacts, hangs for about 90 seconds and crashes too. Undo, Download and Restore are out of reach, so the earlier companies are lost to the user as well.
- With 3,000 unrelated names on that street, the page survives, and suggests 4,498,500 pairs. It then takes 21 seconds to open, 15 to add a contact and 31 to edit a company.

**2. A record can't be moved to a company whose name is inside fifty others.**

- Input: import Acme with the contact Bo Park, then `Consulting 1` to `Consulting 50`, then `ING`. Press Move on Bo Park, and type `ING`.
- Right: ING can be chosen. The ticket says that Move "offers the companies in the list, except the one that has the record now".
- Seen: only the fifty Consultings are offered, with no word that there are more. Nothing that's typed brings up ING, not even its city. README.md gives the limit of fifty, but not that a company's whole name can fail to find it. "Merge with…" and "Search everything" miss it too.

**3. Editing a value that was imported on two lines joins its words.**

- Input: import Acme with the quoted street `1 Main St`, a line break, and `Suite 4`. Its page shows "1 Main St Suite 4". Press Edit, type `2` at the start of the street, and save.
- Right: "21 Main St Suite 4", since nothing else was changed.
- Seen: "21 Main StSuite 4" is saved.

**4. Deleting a contact reorders the notes.**

- Input: import a sheet with the headings `Company,Contact,Note` and the rows `Acme,Ann,one`, `Acme,,two`, `Acme,,three` and `Acme,,four`. The notes are listed four, three, two, one. Delete Ann.
- Right: the order stays, since no note has changed. Imported notes share a date, so it's all that shows which came last.
- Seen: three, two, one, four.

### For the owner to decide

Each of these looks deliberate, or the page says something about it, but it could hurt a user.

- **A split undoes a deliberate move,** as the question in README.md says. That goes for the kept company's own records too: merge an empty Dune into Acme, move Acme's Bo Park to Cedar, and split Dune off. The dialog lists Bo as going back to Acme, with no way to leave him.
- **A changed row brings a moved contact back as a copy.** Import the ticket's sheet, move Bo Park to Cedar, change his row's amount to 950, and import it again. Acme and Cedar then each have a Bo Park. The preview only says "1 contact and 1 deal".
- **An imported email can block edits of its contact.** With `n/a`, two addresses in one cell, `josé@acme.example` or `bo@münchen.example`, the browser refuses to save a new role until the email is changed or erased.
- **A mark can hide a pair that nobody compared.** Mark Acme and Birch as different, and merge Birch into Acme Inc. Acme and Acme Inc are no longer suggested, and the page says "Acme isn’t Acme Inc", until Birch is split off.
- **Sharing by backup can send a link to the wrong company.** Two people start from one backup, and each adds a company. When the first restores the second's backup, her link to her own company opens his, with no warning.
- **A tab that ran out of room can stay unable to save.** Import a sheet that doesn't fit, add a company in a second tab, and press Undo in the first. There's room again, but the first tab doesn't show that company, and its next change is "only in this tab". Its advice is to download a backup, but restoring that would erase the second tab's work.

## 2027-01-08, of e115ead

A second review of the same code, which looks where the first didn't. I drove the released site in Chromium. I tried killing the browser just after a save, recovering from a damaged book, losing the host, Back and another tab's changes under an open dialog, held keys, half-written notes through merges and splits, a split between two merges' equal values, imports into a merged company, the lists' search and sorting, paging in the preview, phone layouts, odd links, names in other scripts, and totals of $100 trillion. None of it lost a saved contact, deal or note, apart from the damage that I did by hand.

I also timed books that have been worked in. With 5,000 companies, 1,000 merges, 1,000 marks and 3,000 edits, each step took under 3 seconds. The slowest thing was a split with 6,000 newer records, whose dialog took 9 seconds to open.

### Bugs, worst first

Both need a saved book that can't be read. I found no way to get one by using the page, so I cut the last 20 characters off the key `stet-account/:unsent/book` in localStorage, and reloaded.

**1. Once a large saved book is damaged, nothing can be saved again, not even its backup.**

- Input: import 6,000 rows under `Company,Contact,Deal,Amount`, each with a company of its own, which saves 3.1 MB. Download a backup, damage the saved book, and restore the backup, as the page's notice advises.
- Right: the backup is restored and outlasts a reload. It fitted before, and README.md allows about 5 MB.
- Seen: "This change is only in this tab", and a reload brings back the sample and the same advice. Starting over with an empty book can't be saved either, nor can one company added to it. The unreadable book can be downloaded but not discarded, so the page offers no way out.

**2. After a saved book is damaged, an old link opens a new company.**

- Input: on a first visit, start an empty book, import Acme, and keep its link, /companies/52. Damage the saved book, and add the company Zenith to the sample that takes its place. Open the link.
- Right: "This company isn’t in the book". README.md says that "an old link never opens a company that you add later in this browser".
- Seen: it opens Zenith, with no warning.

### For the owner to decide

Each of these looks deliberate, or follows from a rule in README.md, but it could hurt a user.

- **A split can blank a value that a remaining duplicate has.** Acme has no phone, and Birch and Cedar both have 555-0101. Merge Birch into Acme, and then Cedar, whose dialog shows the phone as "in both", with nothing to pick. Split Birch off. Acme, with Cedar still in it, has no phone, though nobody chose to drop Cedar's.
- **A row that's imported during a mistaken merge can lose its deal.** Acme has the deal Renewal for $500, and Birch is merged into it. Import `Company,Contact,Deal,Amount` and `Birch,Bo,Renewal,500`. Only Bo is added, and the split only asks about him. Birch ends up with no deal, and importing the row again says that it's already in the book.
- **A split only asks about the last edit of a field.** Merge Birch into Acme, change the phone to 333, and later to 444. The split asks about 444 alone, so if 333 was Birch's new number and 444 is Acme's, Birch goes back to its old one. README.md says that you're asked about each newer edit.
- **Two states count as one address.** `100 Main St` in `Springfield, IL` and in `Springfield, MA` are suggested as "Same address", and said to differ only in abbreviations and parts that were left off.
- **Some equal phones and addresses aren't suggested.** With unlike names, there's no suggestion for `5 Oak Ave, Suite 4-B` and `5 Oak Ave, Suite 4B`, for `1-800-FLOWERS` twice, or for `東京都港区芝公園4丁目` twice. Nor is there for `503-555-0142` and a cell that has it on one line and another number on the next.
- **A half-written note vanishes if another tab deletes its company.** The text is no longer shown, and a reload doesn't ask first.
