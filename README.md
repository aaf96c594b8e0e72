# Customer Book

A book of companies, contacts and deals for a small sales team. It finds the customers that were entered twice, merges them field by field, and can split them again weeks later. It's a web page with no server, written in Stet, whose pages are experimental.

    stet run --watch    # serves it at http://127.0.0.1:8080, with Node 22.15 or later
    stet test           # most of the page tests need Chromium
    stet prove
    stet release        # writes the site to site/dist

Serve the release at the top of a site, from a host that answers unknown paths with index.html.

## Using it

The first visit opens a sample book, with duplicates to merge and a mistaken merge to split.

- **Companies, Contacts and Deals** are lists with a detail pane. Contacts, deals and notes are added on their company's page, and each has buttons to edit, move and delete it.
- **Duplicates** shows pairs whose names, phones, addresses or websites look alike, and says why. Merge a pair, or mark it as different. For any other pair, choose "Merge with…" in a company's menu.
- **Merges** lists every merge. Any one can be split, even from under later ones. You're asked who gets each contact, deal, note and edit of a company's field that's newer than the merge, oldest first. If a field was edited several times, each side shows the latest edit that it's given, or else its own value.
- **Import and backup** reads companies, contacts, deals and notes from CSV, downloads or restores the whole book, and starts an empty one.
- Ctrl+K or ⌘K searches companies, contacts and deals by name, and shows the other shortcuts. The latest change can be undone from its notice.
- That search, Move and "Merge with…" show fifty matches, and say how many more there are. A name that equals what you typed, ignoring case and outer spaces, comes first, and then any company that was entered under it before a merge.

## Moving a record

Move asks which company gets a contact, deal or note, and then asks you to confirm. It searches the listed companies by name, as "Merge with…" does, and leaves out the one that has the record. Each is shown with its details, and those that share a name also with their records and the number in their link.

- The record keeps its link, its date and all that's in it. If the company has one just like it, it then has both.
- If another tab has deleted the record or the chosen company, or has put the record there already, nothing moves, and the page says why. If it has merged that company, the survivor gets the record.
- **A record that's moved into a merged company is newer than its merges,** whatever its date, so a split asks who gets it, unless it's an original that has come back.
- **A record that's moved before a merge** is an original of the company that it was moved to.
- **An original that's moved after a merge goes back if that merge is split,** from wherever it is, as if it had never been moved. The split's dialog lists it, and doesn't ask about it. An original is a record that either of the two companies had when they were merged. Any other record that's been moved away stays where it is.

## Importing a sheet

Choosing a CSV file opens a preview, and changes nothing. It shows what each column is read as, which you can change. It counts what will be added and the rows that are already in the book, and lists each row that's left out, with why. Import adds it all in one step, which Undo takes back.

| For | Headings, in any case |
|-|-|
| The company | Company, Company name or Name; Phone or Telephone; Street or Address; City or Town; Website or URL; Industry; Salesperson or Owner |
| A contact | Contact, or Name if there's also a Company or Company name; Role; Email; Contact phone |
| A deal | Deal; Amount; Stage; Closing date |
| A note | Note or Notes |

Exactly one column has to be read as the company's name, and no two as the same thing. Where two headings mean the same, the later column starts as left out.

**The forms that are read:**

- An amount is from $0 to $100 billion. It may have a dollar sign in front, commas between thousands, and one or two digits of cents, as in 900, 12500.5 or $12,500.50. Blank means $0.
- A stage is Lead, Qualified, Proposal, Won, Lost, Closed won or Closed lost. Blank means Lead.
- A date is 2027-03-04 or, month first, 3/4/2027 or 03/04/2027. The year has four digits.
- A contact with no name is named by its email. An email isn't checked, and the contact's form only checks it once you change it.

**Which company.** Rows are taken in order, and each sees what earlier ones added. Text is compared ignoring case and outer spaces, and amounts, stages and dates by what they mean. A row fits a company if its filled company cells all equal one set of details: those shown now, those first entered for it, or those first entered for a company that's merged into it. If one fits, it gets the row's records, which are newer than its merges. If none does, the row makes a new company. A contact, deal or note isn't added if the company has one that equals all the cells filled in for it.

**A row is left out,** whole, if several companies fit it, or if it has no company name, a contact with neither name nor email, a deal with no title, or an amount, stage or date that isn't in a form above. It's listed with the first fault that's found, and its number. The headings are row 1, and blank rows are ignored but keep their numbers. Invalid CSV, a row with more cells than there are headings, or no rows at all refuses the sheet.

**Importing again.** The book remembers each row that wasn't left out, by its cells as they were read, in whatever order of rows and columns. That row is then already in the book, even if its records have been corrected or deleted. Backups keep this memory, and Undo takes it back.

- **A row that's been changed in the sheet is a new row, and updates nothing.** If you change a deal's amount there, the company gets a second deal. If you change the company's phone, you get a second company. A row is also new if one of its filled columns is read as something else.
- Another way to write the same thing isn't a change, such as ACME for Acme or 900 for $900.00. Nor is anything in a column that's left out.
- Writing 0 or Lead in a blank isn't a change if the row added its deal. If the company already had the deal, it is, so that you can say that it's a second one.
- A sheet that adds nothing can still be imported, if the book doesn't yet remember all its rows.
- The book keeps a fingerprint of each row and not its text, so a contact that's deleted doesn't stay readable in backups.

A sheet of 3,000 rows, each with a contact and a deal, takes under a second to preview or import, and about 1.4 MB of the browser's 5. If there's no room for an import, the page says that it's only in this tab.

## The rules, and how they're kept

A merge moves and overwrites nothing. The absorbed company stays in the book and forwards to the survivor, and each record remembers the company that it was added or moved to. A move out of a merged company also remembers where it was from, for a split. The rules are in site/src/rules, where promises.stet states them over any run of changes.

Below, an *entry* is a company as it was added, so a merged company has several. A *record* is a contact, deal or note, and a *pick* is a value that a merge took from the absorbed company. A record or an edit is *newer* than a merge if the merged company got it afterward.

These are **proved** of the book:

- **Merging never loses a contact, deal or note.** The survivor has every record of both, unaltered, and the values that were picked. Every record belongs to a company that's listed, is in the rows that the lists are drawn from, and only leaves the book when it's deleted.
- **A link to either old company opens the survivor,** through any number of merges.
- **A pair marked as different is never suggested again,** whatever is edited, merged or split afterward. “They’re different” covers every entry that's merged into either, and no other. A mark also covers whatever those entries are merged into later. Every match that's found between two separate companies is suggested, unless a mark covers them.
- **Any merge can be split.** Every merge is on the list, and its split goes through exactly when you've said who gets each newer record and edit. The dialog's questions are about those, and nothing else.
- **Splitting returns every original record to its original company.** After a merge, any further edits, moves and merges, and its split, each record that the two companies had is back with its own, or with whatever that has since been merged into. Any other record from before the merge is still with its company, unless it's been moved.
- **A split gives each of the merge's two companies its own field values back,** after any further edits and merges. That doesn't cover a field for which the company made a pick in a later merge, one whose newer edit you give to it, or one that was blank in the kept company and that the split has another of its merges pick.
- **A split never turns a value that another merge had kept or picked into a blank,** if that merge's other company has one. The merge then takes that one, and a choice whose value doesn't turn blank stays.
- **A split asks about every edit of a company's field since its merge,** after any further edits and merges. Nothing but a split changes an edit that a split would ask about.
- A split loses no record or edit, and gives each newer one to the side that you chose. With its box ticked, it marks the company that leaves as different from the one that it was merged into and the one that stays. It marks no other pair.
- **A move loses nothing and copies nothing.** The record is with the chosen company and no other, and keeps its date and all that's in it. No other record changes, and no company does. A move is only refused if the record or the company has gone, or the record is there already.
- **A moved record keeps its id,** which is all that its link holds, and is in the rows that the lists are drawn from under that id.
- If you move a record that has never been in a merged company, no split takes that move back. The record stays with the company that you chose, or with a part of it if that's split, until it's moved again.
- Every moved record that a split brings back is on the list for its dialog.
- **No row is imported twice.** A row that the book remembers adds nothing, in that sheet or a later one, whatever is edited, deleted, moved, merged or split in between. Every row of an import is remembered, unless it's left out. Recognizing two rows as the same is only tested.
- **An import changes and deletes nothing:** no company, record, edit, merge or mark.
- **An import that goes through adds as many companies, contacts, deals and notes as its preview counted.** That's checked on every import, which is refused if it would differ from the preview. Each row that's been read from the sheet is added, already in the book or left out, and one with a fault is left out.
- **A search puts a name that equals what's typed first,** and counts every match that it doesn't show. What the page gives it to search is only tested.
- Saving a form erases no change that was made to its company or record while it was open.
- The counter that numbers links never goes back, even on Undo, Restore or Start over. So an old link doesn't open a company that you add later in this browser, as long as the saved book can be read. It can open one that a restored backup brings from another browser.
- None of the book's own operations takes back a mark, and one that's refused changes nothing. Only those that are named in book.stet may add a mark, remember a row, or delete, rewrite or move a record. That holds for any that's added later, too.

One rule is proved of the page itself, on Stet's experimental model of pages: deleting a record waits until you've confirmed.

**Where the proofs stop:**

- That a split gives back the original records and values, and asks about every edit, is only proved if no other merge was split in between. With other splits, less is proved, and only of a record that has never been moved. It stays with some entry of the company that had it, and if it was added to a company with no merges, it comes back to that one.
- It's only proved that a newer edit's value shows on the side that gets it if that edit was the last change before the split.
- Nothing is proved of what the page draws, of the choices that it passes to the rules, or of saving the book and opening it again.
- Undo, Restore and Start over replace the whole book, and only the rule about the counter covers them.

This is **checked at run time:** a backup or a saved book is refused when it's read if it breaks one of the book's claims, as when a company is hidden with no merge to split, a record has no company, a move would be taken back to a stranger, or two edits share an id.

These are **only tested:**

- Which pairs match, their reasons and their order, how phones and placeholders are read, and that a value that lost in a merge is still compared.
- Which values are passed over, and that an imported book opens again. Random books with about 50 holders of each value are compared with a plain count, and sheets of rows that are alike in each way have their pairs bounded.
- Just where records and values end up when several merges are split in any order, which value shows once a split has settled the other merges or shared out several edits of a field, and the values in a split's preview. Random runs of notes, moves, edits, marks, merges and splits are compared with a plain model.
- That a record that's moved out of a merged company stays moved unless it's an original of the merge that's split. The same random runs cover that.
- How a sheet is read: its rows, headings, amounts, stages, dates and faults, and whether two rows are the same.
- Which company a row goes to, which of its records are already there, what's in those that are added, and that an import goes through if the book hasn't changed. Random sheets, between edits, deletions, moves, merges and splits, are compared with a plain model.
- That a backup reads back as it was written, and that one from the first version is still restored.
- Everything else that the page draws and does: its lists and totals, the dialogs, which companies a move offers, the order of notes, links, saving, two tabs at once, Undo and an import's preview. The largest books in page tests have 5,002 companies, or 1,000 with 6,000 records.

## Limits

REVIEWS.md has an input for each of these, apart from the first.

- **Size.** The browser has room for about 30,000 companies with nothing but names. Most such books open in a few seconds, and one with 1.5 million pairs takes ten. Matching still slows with the square of the names that start or end alike: 5,000 in one trade take a second, 30,000 take half a minute, and 28,000 with the same first and last word take about 100 seconds.
- **A damaged saved book** is kept, and can't be discarded. If it's over half of the browser's room, nothing can be saved again, not even its backup. The link counter also starts again, so an old link can open a new company.
- **A tab that ran out of room** can stay unable to save, even after Undo, if another tab has saved meanwhile. Restoring its backup would erase that tab's work.
- **Sharing by backup** can send a link to the wrong company, if two people have each added one.
- **A half-written note** vanishes if another tab deletes its company.
- **A value that was imported on two lines** loses its line break when that field is edited, which joins its words.
- **Notes that share a date,** as imported ones do, can change order when a record is deleted.
- **A changed row** that's imported again adds a copy of a contact that you've moved to another company.
- **A row that's imported during a mistaken merge** doesn't add a deal that the other company already has. Importing it again after the split doesn't add it either.
- **A mark can hide a pair that nobody compared,** for as long as one of its entries is merged into another company.
- **Matching** ignores what follows a city's comma, so Springfield, IL and Springfield, MA are one city. It misses some equal values: Suite 4-B and Suite 4B, a phone in letters, two phones on two lines, and an address with no spaces, as in Japanese.

## Where the brief was silent

- Undo, Restore and Start over put another book in this one's place, so the rules don't reach across them. They're the only ways to take back a mark. A marked pair can still be merged by hand, after a warning.
- “They’re different” marks every entry that's merged into one company against every entry of the other.
- Unless its box is unticked, a split marks the company that leaves against the one that it was merged into, and against the one that stays, if that's another. It marks no other entry on either side.
- A mark follows its two entries through later merges and splits.
- If a split leaves blank a value that a remaining merge had picked, in any field, that pick is dropped for good, as if the kept company's value had been picked. If it's a value that the merge had kept, or shown as “in both”, the merge takes the absorbed company's value, if it has one, as if that had been picked. Older merges are settled first, and later edits and picks still win. A value that was already blank stays blank, and one that changes to another value stays chosen. The dialog's preview shows the result.
- An original record that was corrected while merged goes back with its corrections, and one that was deleted stays deleted.
- A company can only be deleted when it has no records and no merges, and is then deleted at once, with Undo.
- Escape discards a form, a move or an import's preview, as Cancel does.
- A link only works with the book that it came from. Ids come from a counter, so in another book it can open another company.
- The book is saved in one browser, which allows about 5 MB, so a team shares it by backup. A form saves just the fields that were changed in it. If another tab has changed one of those too, the save is refused and the form stays open.
- A half-written note, a form with entries and a change that the browser had no room for are only in their tab, so the browser is told to ask before it closes or reloads. A phone may not ask, and nothing is asked for a note whose company another tab has deleted.
- A backup that contradicts itself is refused whole, and isn't repaired. The order of its changes, which decides which value of a field shows, isn't checked. A saved book that can't be read gives way to the sample, and can be downloaded from Import and backup.
- Amounts are in dollars, and the abbreviations that matching knows are English.

## What matching recognizes

- **Several phones in one field.** A slash, comma, semicolon or the word "or" ends a number once that number has seven digits or more, not counting its extension, a "(0)" or the zeros that it begins with. So "415/555-0202" is one number. Nothing else separates two numbers, and a short ending, as in "555-0202/03", isn't a second one. Each is compared by itself, and "Same phone" counts once for a pair.
- **Placeholders.** A street or website counts as blank if the whole of it, ignoring case, spaces and punctuation, is one of these: na, none, unknown, not known, not available, no address, tbd. It's still kept and shown as typed. No other wording is known as a placeholder, and nor are these in a name or a city.

**A name, phone, street or website that more than 50 listed companies share is no reason for a pair,** or for the warning in a new company's form. Their other reasons still count, and Duplicates lists the values that it has passed over. A merged company counts once, and has the values that lost in its merges too, since those are still compared. Companies share:

- **A name,** if theirs would be “Same name” or “Same words”. And if more than 50 companies have other names that are a typo or two from it, or are its beginning, it isn't matched in those two ways, though the same name still counts.
- **A phone,** if theirs would be “Same phone”. So formatting makes no difference, and two area codes do. Each number in a field is counted by itself. If more than five are left, they're also counted together, and passed over if more than 50 companies have a number that ends in the same seven digits as any of them.
- **A street,** if it's the same apart from case, punctuation and abbreviations, in whatever city or suite. Two companies that give the same suite are still “Same address”, unless more than 50 share that too.
- **A website,** if theirs would be “Same website”. Another path is another website.

## Stet's parts

The page uses the look, data_table, panes, dialog, toasts, tabs, menus, tooltips, shortcuts, combobox, relative_time, uploads, avatar and icons. It leaves these:

- **The shortcuts' Palette** draws every command, which would be thousands of rows here. The search is a combobox of the first fifty.
- **diff_view** shows how one text became another, and a merge has to pick between two whole values. So that dialog and the split's are radio groups, which aren't tables of data either.
- **tree_view** could show nested merges, but any merge can be split by itself, so a flat list says all that's needed.
- **sortable** could make a board of deals, but the brief asks for a list, and nothing is ordered by hand.
- **undo** keeps many steps, and the page offers one, since a split is the way back from an older merge.
