# Notes

## Rules that always hold
### Who may see and do what
- Nobody joins without a curator's invitation, and a visitor sees only the sign-in page. Everyone who is signed in sees the catalog, the vote totals, the remarks, the proposed list, and the records of formations, rounds and disposals.
- Only a curator changes the catalog or the target, sees or undoes the latest import, runs a round, approves a disposal, or sees or manages people's accounts.
- Only geologists vote. Each has one vote on a core, which only they can change or take back, and a core's totals are its votes.
- Nobody is shown how someone else voted, not even a curator.
- A remark carries its author's name, and only its author can take it back.
- Nobody can change their own name to match someone else's, in the way that formation names match. That includes someone who is only invited, or has been disabled.

### The catalog
- Every formation has at least one core on the shelves. So once a core of it has been disposed of, its last example can't be corrected away, removed or undone.
- No formation leaves the catalog or changes its spelling without a record, and no record is ever changed or lost.
- A core's form saves just the formations that the curator kept, typed or picked.
- A correction that gives a core a different name or different formations clears all of that core's votes, even after a round has closed. A respelling, a new order or a renamed formation isn't such a difference. Nothing else takes away someone else's vote, apart from removing its core.
- A correction that would clear votes, or take a formation out of the catalog, isn't saved until the curator has said yes in a dialog that gives the number of votes and names the formations. If another formation would leave by then, it's refused, and saving again asks about that one too. Any other correction is saved in one click.
- An import adds all of its rows or none, and leaves out no column that has anything in it.
- An undo removes all the cores that are still listed from the import that the curator was asked about, even if they've been corrected, and no others. It's refused whole, with the reason, if another import has succeeded since or one of those cores has been disposed of.

### Rounds
- A round opens with a name, a shortlist of 1 to 5,000 cores on the shelves, a quorum from 1 to 100 and a closing time in the future. None opens until the last has ended.
- Its quorum never changes, and its shortlist never grows. A core only leaves the shortlist by being removed, or by being withdrawn with a reason, which the round keeps with the name that the core had then.
- A round closes at its closing time, even if the server is stopped. Until then a curator can move that time later, or close it at once. It never reopens.
- Once a library has opened a round, a vote is only cast, changed or taken back on a shortlisted core, while its round is open. Votes from before a round count in it.
- A round ends when its list is approved, which it has to be closed for, or when it's abandoned, which disposes of nothing. After that it never changes.

### Disposals
- The list considers the cores with a release majority. Once a library has opened a round, they also have to be on the current shortlist and have its quorum of release votes, so between rounds the list is empty.
- Those cores are taken by margin, widest first, until enough boxes are freed. One is skipped if it's the last example of a formation, counting those above it as gone. Every core on the shelves counts as an example, whether or not it's shortlisted.
- What's disposed of is exactly the list that the curator was shown. Approval fails if any vote, core, formation or the target has changed since, even if it was changed back, or if a round has opened or ended, or a core has been withdrawn.
- A disposal is final. Its record has its round, its target and its spared cores as they stood, and what it doesn't free is still to go.

## Other rules that people will notice
### People and votes
- There can be several curators, and any can demote or disable another. Deleting an invitation ends its link, and frees its name and its address.
- Until a library's first round, any core can be voted on at any time.
- A vote is refused if the core's name, boxes or formations were corrected after the geologist saw them. A core's page says why it can't be voted on, and when a correction last cleared its votes.
- Anyone who is signed in can remark on any core at any time, even one that has gone. Remarks aren't limited or moderated.

### Cores and formations
- A new core name needs a letter or a digit, and can't match another core's, even one that has gone. Two match if they have the same letters and digits, ignoring capitals, except that a space, punctuation or a symbol between two digits keeps them apart. So Ash 1-1 is Ash 1/1, but not Ash 11. Accents count, and so do numerals such as ½.
- A new formation name needs something visible, and can't match another. Two match if they differ only in capitals and extra spaces. Invisible characters count as nothing, in any name.
- Two saved formations whose names now match each answer to their own spelling. Two such cores can be respelled, unless only capitals and spaces would tell them apart, and two such people can't while they still match.
- A core passes through at least one formation, and one that's named twice counts once. In its form a comma, a semicolon or Enter ends a name as it was typed. With nothing typed, Enter adds nothing unless the curator has moved to a suggestion.
- A formation is added when a core first names it, with a rock that's guessed from its name. It leaves when no core names it. The formations screen lists each that has left or been renamed, newest first, with the date, the curator's present name, and its new name or its last core's.
- Removing a core is for one that was listed by mistake. Its votes and remarks go with it, and it frees no boxes.
- The cores are listed by name, ignoring capitals and with Core 2 before Core 10. A search and its filters may come to 32 KB, which is about 800 ticked formations.

### Imports
- A sheet may be up to 500 KB. It's refused, with the line, for anything under a heading other than Name, Boxes, Formations, Locality or Notes, or under a blank or repeated one. So it is for a line break outside Notes, a ditto mark that joins pasted cells, and a new formation that has a comma or has no letter or digit.
- In a sheet a semicolon always separates formations, even if a saved name has one.
- The import screen offers any curator an undo of the latest import, with its date and how many of its cores are still listed, until another succeeds or none is. Imports from before there was an undo aren't offered.
- An undo first says how many cores, votes and remarks will go, or why it would be refused. Any that arrive before it's confirmed go too.

### Rounds and the list
- A round's name and a withdrawal's reason need something visible, and the reason may be up to 200 characters. Two rounds may share a name.
- Picking all that match adds the cores that match at that moment, on every page, to those already picked. It's refused if that makes over 5,000.
- During a round the cores can be filtered to the shortlist, and a geologist's progress covers just that. Its terms are shown in the reader's time zone. Its list is marked provisional until it closes, and cores with a majority but no quorum are shown apart, as "Too few votes".
- Past rounds are listed newest first, each with its quorum, when it closed, its shortlist's final size, its withdrawn cores and how it ended. One that's abandoned while it's open closes at that moment.
- Cores go whole, so a list may free more boxes than were asked for, and a curator may approve one that frees too few. Of two cores with the same margin and boxes, the one that was listed first goes first.
- A printed list stops after about 10,000 cores, with a count of the rest. The download has no limit.
