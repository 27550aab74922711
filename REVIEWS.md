# Reviews

## 2027-01-09, of 1dad25b
I found two bugs. I saw both on the built server, through its page in Chromium.

### What I tried
- Some 35 odd sheets: extra and repeated columns, ditto marks, quotes, line endings, accents, a file that isn't UTF-8, and the size limit.
- The forms: two curators on one core, a list that changes while its approval is being confirmed, an import that arrives while an undo is, double clicks on a vote, and closing times at a change of the clocks and in the year 9999.
- A stranger and a geologist calling the curator's routes, two curators demoting each other, and 150 races between an undo, an approval, a vote and an import.
- Killing the server during an undo and over a closing time, and starting it on a file that was cut short, which it refuses.
- Importing and undoing 27,000 cores and 100,000 formations in the browser, undoing 100,000 votes, and approving and downloading a list of 5,000 cores. None took over 3 seconds.

### Bugs
**1. An import drops a column of formations without a word, so a formation's last core can be disposed of.**
- Input: in an empty library, import this sheet. It's the same when the cells are pasted under the heading "Other formations".

      Name,Boxes,Formations,2nd formation
      Ash,10,Chalk,Coal
      Birch,5,Chalk,

  Set the target to 10, have a geologist release Ash, and approve the list.
- Right answer: the import is refused, as it is when that heading is "Formation 2". NOTES.md says that another column is ignored "unless one could hold more formations", and these headings say that it does. Ash is the only Coal, so by SPEC.md it can't go.
- What it did: it said "Imported 2 cores.", and listed Ash with just Chalk. The approval said "Every formation keeps at least one core", and Ash was disposed of, which is final.

**2. A correction can clear a core's votes with no warning beforehand.**
- Input: Elm (5 boxes; Chalk) has two release votes, in a round that has closed. Open Elm's Edit form, type Coal in Formations, and click Save without pressing Enter first. It's the same with a new formation's name, and for a quick or a slow click.
- Right answer: the curator is told that 2 votes will be cleared while they can still back out, as they are if they press Enter first. NOTES.md says "A core's form says how many votes a correction will clear", and the ticket that asked for it says "Before saving".
- What it did: there was no warning while Coal stood in the field, or while the button was held down. That one click added Coal, saved the core and cleared both votes. The warning was put on the page 4 to 8 ms before the form was sent. Since the round had closed, the votes couldn't be cast again.

### For the owner to decide
I saw each of these too. They're known gaps, or could have been meant.
- **Should an import say which columns it left out?** Coal under the heading Column1, which Excel gives to a table's blank heading, is dropped as in bug 1, and Ash was disposed of in the same way.
- **Should a ditto mark stop a sheet that's typed with commas, as it stops pasted cells?** Under `Name,Boxes,Formations,Locality`, the rows `Birch,5,Chalk,"` and `Cedar,5,Coal,"` list only Birch, with the locality `Cedar,5,Coal,`. And where a spreadsheet has saved a ditto mark under Formations, the core is listed with a formation called `"`.
- **Does a comma separate formations?** It does in a core's form, and doesn't in an import. Typing "Lias, Lower" and Enter gives the two formations Lias and Lower, even if "Lias, Lower" is known. So with other cores typed as "Lias, Upper" and "Chalk, Lower", the only Lower Lias was proposed for disposal. An imported cell of "Chalk, Coal" is one formation, and so is a cell with Chalk and Coal on two lines.
- **What should happen when a double listing is only caught after a disposal?** With Ash 1 (Coal) listed by hand and Ash 01 (Coal) imported, Ash 1 was disposed of, as README.md warns. Ash 01 can then be neither removed nor undone, so the catalog goes on showing Coal that the library doesn't have.
- **Should a disposal's record keep its formations' names as they stood?** Renaming Coal to Granite makes a past record say that the core that went was Granite. NOTES.md allows this.
- **Should the formations screen load its records a page at a time?** Each undone import adds a record for every formation that goes, for good. The server sent 520,000 records, but at 620,000 it ran out of memory, and the screen said only "Something went wrong." That took six undos of 100,000 formations each, so it's unlikely.
- **Does the very largest list have to be approvable?** With 5,000 released cores that have names of 55 characters and all pass through the same 100 formations, approval ran out of memory and saved nothing. With 12 formations and names of 20 characters it took under a second.

## 2027-01-09, of b295380
I looked where the review above didn't, and found two more bugs, both in the Formations field of a core's form. I saw both on the built server, through its page in Chromium. The code hasn't changed since that review, so its two bugs are still open.

### What I tried
- A core's form: ways of ending, pasting, correcting and erasing a formation, Cancel, Back, a reload, typing during a slow save, and a formation that's renamed while the form is open.
- Approving while the curator's own new target is on its way, after a change in another tab, while offline, and across a restart. Each stale approval was refused.
- Voting on a slow or dead network, a double click on a row that then moves or leaves, and 20 geologists voting at once, each in their own page. No vote was lost, or went to the wrong core.
- Accounts: one address in several spellings, old links and sessions, being demoted with a page open, two people on one browser, a request from another site, and ADMIN_EMAIL naming a member. Also a mail relay that's down over a crash, and two servers on one folder.
- Picking a shortlist of 5,000 in the browser, odd searches, names with subscripts and numerals, and a phone's and a tablet's screens. A list of 2,000 cores scrolled through all of them, and its PDF had them all, with the 1,000 that were spared.

### Bugs
**3. Enter adds a formation that wasn't typed or chosen, so the real last core of that formation can be disposed of.**
- Input: the library has Ash (10 boxes; Chalk, Clay) and Birch (5; Clay, Salt), the target is 10, and a geologist has released Ash, which is spared for Chalk. List a core called Cedar, with 4 boxes. In Formations, type `Salt;` and press Enter, and then press Enter again to save. Approve the list.
- Right answer: Cedar passes through just Salt, as it does if `Salt` is typed without the semicolon, or if `Salt;` is pasted. NOTES.md says "Enter takes a formation's name as it was typed". Ash is the only Chalk, so by SPEC.md it can't go.
- What it did: after the semicolon, the list of formations stayed open with its first one highlighted, and the first Enter added that one. Cedar was saved with Salt and Chalk, and the only sign was one more chip in the field. The approval said "Every formation keeps at least one core", and Ash was disposed of, which is final.
- The same happens after a comma, after a lone space, and after typing a letter and deleting it. It also happens on taking a formation off. In the library of bug 4, click Chalk in Ash's Edit form, delete its text and press Enter: Chalk is replaced by Basalt.

**4. A correction can take a formation out of the catalog with no warning beforehand.**
- Input: the library has Ash (10 boxes; Chalk, Coal), Birch (5; Chalk, Salt) and Cedar (5; Basalt). In Ash's Edit form, click Coal, which puts it back in the field. Delete its text, or change it to Salt or Peat. Click Save without pressing Enter first.
- Right answer: nothing is saved until the curator has been shown "This is the only core held of Coal", as they are if they change it to Peat and press Enter first. NOTES.md says that such a correction "is refused unless the form was warning of that formation when the curator saved".
- What it did: there was no warning until the button was let go, even when it was held for 600 ms. That one click saved Ash, and Coal left the catalog, with a record. The warning was put on the page 2 to 7 ms before the form was sent, and the server took that as having warned.
- This takes the same click as bug 2, but Ash has no votes here, and it's another rule that's broken. Backspace in the empty field also puts the last formation back in it. So typing one letter, pressing Backspace three times and clicking Save replaced Coal with Coa in the same way.

### For the owner to decide
I saw each of these too. They're known gaps, or could have been meant.
- **Should the picks for a shortlist outlast a reload?** A reload of "Open a round" brings back its name and quorum, but drops every pick, and doesn't ask first. A shortlist that's picked singly could be an hour's work.
- **Should disabling a curator end the invitations that they sent?** Dee invited a second address as a curator, and was then disabled. The link still worked, and gave a curator's account.
- **Should one person be able to make up a quorum?** As README.md warns, a curator invited cleo+1@ and cleo+2@ as geologists, released Fir from both, and approved it in a round with a quorum of 2.
- **Should a form show the other curator's formations before "Keep mine"?** One curator added Salt to Elm while another added Coal. The first was told "This changed while you were editing", but never shown Coal, and "Keep mine" took it off again.
- **Should People say that an invitation couldn't be delivered?** When the relay refuses the address, only the server's log says so. The person stays "Invited", and can miss a round.
- **Should a restored backup refuse the lists that were shown before it?** README.md names this gap. A curator was being asked "Dispose of 1 core, in 5 boxes?", about Elm, when the server was started on an older copy. One vote then brought that copy to the same revision, and confirming disposed of Fir, with 40 boxes. The question has to stay open throughout, so it's unlikely.
- **Should a core's remarks have a limit?** A geologist's script posted 40,000 of the longest remarks on one core in 15 seconds. Its page then said only "Something went wrong.", and that's the only place to withdraw or remove it. The server could still send 10,000.
- **Should Turkish capitals match?** Capitals go by English rules, so "İzmir 1" and "izmir 1" were both listed, and count as two examples.
- **How many people will vote at once in a very large library?** With 20 geologists each voting every few seconds, a vote took 0.1 seconds to show among 2,000 cores. Among 50,000 it usually took 2.6 seconds, and at worst 16.
