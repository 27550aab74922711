# Reviews

## 2027-01-09, of 1dad25b
I found two bugs. I saw both on the built server, through its page in Chromium.

### What I tried
- Some 35 odd sheets: extra and repeated columns, ditto marks, quotes, line endings, accents, a file that isn't UTF-8, and the size limit.
- The forms: two curators on one core, a list that changes while its approval is being confirmed, an import that arrives while an undo is, double clicks on a vote, and closing times at a change of the clocks and in the year 9999.
- A stranger and a geologist calling the curator's routes, two curators demoting each other, and 150 races between an undo, an approval, a vote and an import.
- Killing the server during an undo and over a closing time, and starting it on a file that was cut short, which it refuses.
- Importing and undoing 27,000 cores and 100,000 formations in the browser, undoing 100,000 votes, and approving and downloading a list of 5,000 cores. None took over 3 seconds.

### Bugs
**1. An import drops a column of formations without a word, so a formation's last core can be disposed of.**
- Input: in an empty library, import this sheet. It's the same when the cells are pasted under the heading "Other formations".

      Name,Boxes,Formations,2nd formation
      Ash,10,Chalk,Coal
      Birch,5,Chalk,

  Set the target to 10, have a geologist release Ash, and approve the list.
- Right answer: the import is refused, as it is when that heading is "Formation 2". NOTES.md says that another column is ignored "unless one could hold more formations", and these headings say that it does. Ash is the only Coal, so by SPEC.md it can't go.
- What it did: it said "Imported 2 cores.", and listed Ash with just Chalk. The approval said "Every formation keeps at least one core", and Ash was disposed of, which is final.

**2. A correction can clear a core's votes with no warning beforehand.**
- Input: Elm (5 boxes; Chalk) has two release votes, in a round that has closed. Open Elm's Edit form, type Coal in Formations, and click Save without pressing Enter first. It's the same with a new formation's name, and for a quick or a slow click.
- Right answer: the curator is told that 2 votes will be cleared while they can still back out, as they are if they press Enter first. NOTES.md says "A core's form says how many votes a correction will clear", and the ticket that asked for it says "Before saving".
- What it did: there was no warning while Coal stood in the field, or while the button was held down. That one click added Coal, saved the core and cleared both votes. The warning was put on the page 4 to 8 ms before the form was sent. Since the round had closed, the votes couldn't be cast again.

### For the owner to decide
I saw each of these too. They're known gaps, or could have been meant.
- **Should an import say which columns it left out?** Coal under the heading Column1, which Excel gives to a table's blank heading, is dropped as in bug 1, and Ash was disposed of in the same way.
- **Should a ditto mark stop a sheet that's typed with commas, as it stops pasted cells?** Under `Name,Boxes,Formations,Locality`, the rows `Birch,5,Chalk,"` and `Cedar,5,Coal,"` list only Birch, with the locality `Cedar,5,Coal,`. And where a spreadsheet has saved a ditto mark under Formations, the core is listed with a formation called `"`.
- **Does a comma separate formations?** It does in a core's form, and doesn't in an import. Typing "Lias, Lower" and Enter gives the two formations Lias and Lower, even if "Lias, Lower" is known. So with other cores typed as "Lias, Upper" and "Chalk, Lower", the only Lower Lias was proposed for disposal. An imported cell of "Chalk, Coal" is one formation, and so is a cell with Chalk and Coal on two lines.
- **What should happen when a double listing is only caught after a disposal?** With Ash 1 (Coal) listed by hand and Ash 01 (Coal) imported, Ash 1 was disposed of, as README.md warns. Ash 01 can then be neither removed nor undone, so the catalog goes on showing Coal that the library doesn't have.
- **Should a disposal's record keep its formations' names as they stood?** Renaming Coal to Granite makes a past record say that the core that went was Granite. NOTES.md allows this.
- **Should the formations screen load its records a page at a time?** Each undone import adds a record for every formation that goes, for good. The server sent 520,000 records, but at 620,000 it ran out of memory, and the screen said only "Something went wrong." That took six undos of 100,000 formations each, so it's unlikely.
- **Does the very largest list have to be approvable?** With 5,000 released cores that have names of 55 characters and all pass through the same 100 formations, approval ran out of memory and saved nothing. With 12 formations and names of 20 characters it took under a second.
