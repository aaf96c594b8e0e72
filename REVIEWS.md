# Reviews

## 2027-01-08, of a74196a

I read the rules, the matcher and the views, and drove the released site in Chromium. I tried moves between merges and splits, marks through merges, importing twice, odd CSV, amounts and dates, another language and time zone, double clicks, shortcuts in dialogs, two tabs, full storage, a backup and a saved book cut short, Restore and Undo, and books of up to 5,000 companies. No merge, move or split lost a record, no marked pair was suggested, and nothing was deleted unconfirmed.

### Bugs, worst first

**1. A sheet whose companies share a street crashes the page, and the book can't be opened again.**

- Input: in a book that has some companies, import a sheet with the headings `Company,Street` and the 5,000 rows `Customer 1,Not provided` to `Customer 5000,Not provided`.
- Right: it's imported in seconds, or refused, and the book still opens. It's far below the 5 MB that README.md allows. With the streets blank, the same sheet takes 5 seconds.
- Seen: the preview says "This adds 5,000 companies", with no warning. After Import, the tab hangs for 81 seconds and crashes. The import has been saved, so each new tab, at / or /contacts, hangs for about 90 seconds and crashes too. Undo, Download and Restore are out of reach, so the earlier companies are lost to the user as well.
- With 3,000 unrelated names on that street, the page survives, and suggests 4,498,500 pairs. It then takes 21 seconds to open, 15 to add a contact and 31 to edit a company.

**2. A record can't be moved to a company whose name is inside fifty others.**

- Input: import Acme with the contact Bo Park, then `Consulting 1` to `Consulting 50`, then `ING`. Press Move on Bo Park, and type `ING`.
- Right: ING can be chosen. The ticket says that Move "offers the companies in the list, except the one that has the record now".
- Seen: only the fifty Consultings are offered, with no word that there are more. Nothing that's typed brings up ING, not even its city. README.md gives the limit of fifty, but not that a company's whole name can fail to find it. "Merge with…" and "Search everything" miss it too.

**3. Editing a value that was imported on two lines joins its words.**

- Input: import Acme with the quoted street `1 Main St`, a line break, and `Suite 4`. Its page shows "1 Main St Suite 4". Press Edit, type `2` at the start of the street, and save.
- Right: "21 Main St Suite 4", since nothing else was changed.
- Seen: "21 Main StSuite 4" is saved.

**4. Deleting a contact reorders the notes.**

- Input: import a sheet with the headings `Company,Contact,Note` and the rows `Acme,Ann,one`, `Acme,,two`, `Acme,,three` and `Acme,,four`. The notes are listed four, three, two, one. Delete Ann.
- Right: the order stays, since no note has changed. Imported notes share a date, so it's all that shows which came last.
- Seen: three, two, one, four.

### For the owner to decide

Each of these looks deliberate, or the page says something about it, but it could hurt a user.

- **A split undoes a deliberate move,** as the question in README.md says. That goes for the kept company's own records too: merge an empty Dune into Acme, move Acme's Bo Park to Cedar, and split Dune off. The dialog lists Bo as going back to Acme, with no way to leave him.
- **A changed row brings a moved contact back as a copy.** Import the ticket's sheet, move Bo Park to Cedar, change his row's amount to 950, and import it again. Acme and Cedar then each have a Bo Park. The preview only says "1 contact and 1 deal".
- **An imported email can block edits of its contact.** With `n/a`, two addresses in one cell, `josé@acme.example` or `bo@münchen.example`, the browser refuses to save a new role until the email is changed or erased.
- **A mark can hide a pair that nobody compared.** Mark Acme and Birch as different, and merge Birch into Acme Inc. Acme and Acme Inc are no longer suggested, and the page says "Acme isn’t Acme Inc", until Birch is split off.
- **Sharing by backup can send a link to the wrong company.** Two people start from one backup, and each adds a company. When the first restores the second's backup, her link to her own company opens his, with no warning.
- **A tab that ran out of room can stay unable to save.** Import a sheet that doesn't fit, add a company in a second tab, and press Undo in the first. There's room again, but the first tab doesn't show that company, and its next change is "only in this tab". Its advice is to download a backup, but restoring that would erase the second tab's work.
