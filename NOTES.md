# Notes

## Open questions
There are none.

## Rules that always hold
### Who may see and do what
- A visitor sees only the sign-in page. Nobody joins without a curator's invitation.
- Everyone who is signed in sees the cores, the formations and the record of their changes, the vote totals, the remarks, the proposed list, past disposals, and the rounds with their withdrawn cores and the reasons for them.
- Only a curator lists, corrects or removes cores, describes formations, sets how many boxes must go, and sees or manages people's accounts.
- Only a curator is shown the latest import, or undoes it.
- Only a curator approves a disposal, opens, postpones, closes or abandons a round, or withdraws a core from it.
- Only geologists vote, and curators don't. Each has one vote on a core, and only they can change it or take it back.
- Apart from removing a listing, by itself or by undoing its import, only a correction that gives a core a different name or different formations takes away someone else's vote. It takes all of that core's votes and no others.
- Nobody is shown how someone else voted, not even a curator. Votes aren't anonymous, though: the server stores who cast them, and people who watch the totals may work it out.
- A remark carries its author's name, and only its author can take it back.
- Nobody can change their own name to one that matches someone else's, in the way that formation names match.

### The collection
- Every formation has at least one core on the shelves.
- A core's form saves just the formations that the curator kept, typed or picked.
- An import that succeeds leaves out no column that has anything in it.
- No correction is saved until its warnings have been shown, with a chance to back out. It has one if it would clear votes, or take a formation out of the catalog.
- A correction that would take a formation out of the catalog is refused unless the curator was asked about that formation. The form then keeps what was typed and shows the warning, and saving again asks about it.
- No formation leaves the catalog or changes its name without a record, and no record is ever changed or lost.
- A core's totals are the votes that were cast on it.
- No vote counts for a core that has been given a different name or different formations since it was cast. Votes that were saved before this rule stand until the next such correction.
- No core is disposed of without a release majority.
- The list considers the cores with a release majority. Once a library has opened a round, they also have to be on the current shortlist and have its quorum, so between rounds the list is empty.
- Those cores are taken by margin, widest first, until enough boxes are freed. One is skipped if it's the last example of a formation, counting those above it as gone. Every core on the shelves counts as an example, whether or not it's shortlisted.
- What's disposed of is exactly the list that the curator was shown. Approval fails if any vote, core, formation or the target has changed since, even if it was changed back, or if a round has opened or ended, or a core has been withdrawn.
- A disposal's record has that list's target and its spared cores, and what it doesn't free is still to go.
- A disposal is final. Its record, its cores and their votes never change again.

### Undoing an import
- An undo only removes cores that were added by the import that the curator was asked about. It's refused if another import has succeeded since.
- It removes all of that import's cores that are still listed, even if they've been corrected or renamed. An undo that's refused changes nothing, and says why.
- The whole undo is refused if one of those cores has been disposed of, or if it would leave no example of a formation that has had a core disposed of. The offer stays on the screen.

### Rounds
- A round opens with a name, a shortlist of 1 to 5,000 cores on the shelves, a quorum from 1 to 100 and a closing time in the future. None opens until the last has ended.
- The quorum is the fewest release votes that a core needs. It never changes, and the shortlist never grows.
- Once a library has opened a round, a core only goes if it's still on the current round's shortlist after closing, with a release majority and that round's quorum.
- Once a library has opened a round, geologists vote only on shortlisted cores, and only while the round is open. From its closing until the next one opens, nobody casts, changes or takes back a vote.
- Votes from before a round count in it, and no step of a round clears any. A correction still does, even after closing.
- A round closes at its closing time, even if the server is stopped then. Until then a curator can postpone that time, or close it at once. It never reopens.
- A core leaves the shortlist only when it's withdrawn with a reason, or its listing is removed. A withdrawn core keeps its votes, and the round keeps the name that it had when it was withdrawn.
- A round ends when its list is approved, which it has to be closed for, or when it's abandoned. Abandoning it disposes of nothing, and leaves the target as it was.
- A round that has ended never changes, and nor do its shortlist and its withdrawn cores. A disposal's record names its round.

## Other rules that people will notice
- Cores go whole, so a list may free more boxes than were asked for.
- Of two cores with the same margin, the one with more boxes goes first, and then the one that was listed first.
- A curator may approve a list that frees too few boxes. What's still needed becomes the new target.
- A round's name and a withdrawal's reason need something visible, and the reason may be up to 200 characters. Two rounds may share a name.
- Picking all that match adds the cores that match at that moment, on every page, to those already picked. It's refused if over 5,000 match. A round isn't opened if a picked core has since left the shelves.
- Postponing only moves a closing time later. A round that's abandoned while it's open closes at that moment. Closing or abandoning a round has to be confirmed.
- While a round is open its list is marked provisional. Shortlisted cores with a release majority but no quorum are shown apart, as "Too few votes".
- The cores and proposal screens give the round's name, quorum and closing time, in the reader's time zone. A core's page says why it can't be voted on.
- During a round the cores can be filtered to the shortlist, and a geologist's progress and "Show the rest" cover just that. Between rounds there's no such filter, and no progress is shown.
- Past rounds are listed newest first, each with its name, quorum, when it closed, its shortlist's final size, its withdrawn cores and how it ended. A withdrawn core stays there even if its listing is removed.
- There can be several curators, so that one can hand over to the next.
- Saving a correction that has a warning asks first, even if the form was already showing it. Holding the button down or double-clicking it isn't an answer, and backing out keeps what was typed. A correction with no warning is saved in one click.
- A core's form says how many votes a correction will clear. Any that the page hadn't heard of when Save was pressed, or that arrive before it's saved, are cleared too. The core's page then says when votes were last cleared, if there were any. Remarks stay.
- Votes stand through any other correction: boxes, locality, notes, the order of formations, a respelling of the same name, or renaming a formation.
- Votes stand through the approval of other cores, and after their geologist leaves or becomes a curator.
- Remarks aren't limited or moderated. Anyone who is signed in can post any number, and a curator can't take one down.
- A new name is refused if it matches another core's, even one that has gone. Two core names match if they have the same letters and digits, ignoring capitals, except that a space, punctuation or a symbol between two digits keeps them apart. So Ash 1 is ash-1, and Ash 1-1 is Ash 1/1 but not Ash 11. Accents count, and so do numerals such as ½.
- No new formation name may match another. Two match if they differ only in capitals and extra spaces. Invisible characters count as nothing, in either kind of name.
- A new core name needs a letter or a digit, and a new formation name needs something visible.
- Names that were saved before these rules stay as they are, and their cores can be corrected or removed. Two such cores that match still count as two examples, and can be respelled unless only capitals and spaces would tell them apart. Two such formations stay two, and a core's form keeps the one that it had.
- A core passes through at least one formation. One that's named twice counts once.
- In a core's form a comma or a semicolon ends a formation's name, and the form says so.
- In a core's form, Enter takes a formation's name as it was typed. A known name that only contains it has to be picked from the list. With no name typed, Enter adds nothing unless the curator has moved to a suggestion.
- A formation is added when a core first names it. Its rock is guessed from its name, and a curator can correct that.
- A formation leaves the catalog when its only core is corrected or removed. But once a core of it has been disposed of, its last example can't be edited away or removed.
- The formations screen has a record of each formation that has left or been renamed, newest first. It gives the date, the curator, the formation's name as it stood, and either its new name or its core's name from before the correction. Any change to a formation's spelling is a renaming.
- Removing a core is for one that was listed by mistake. Its votes and remarks go with it, and it frees no boxes.
- An import adds all of its rows or none, and may be up to 500 KB. Anything under a heading other than Name, Boxes, Formations, Locality or Notes stops it, and so does anything under a blank or repeated one. The refusal names the column and says what to do. An empty column is ignored.
- An import is refused, with the line, for a line break inside any cell that isn't under Notes, even a heading, and for a ditto mark that joins pasted cells. It's also refused for a new formation whose name has a comma, or has no letter or digit. A formation that's already in the catalog can be imported by such a name. A semicolon always separates formations, even if a saved name has one.
- The import screen shows the latest import's date and how many of its cores are still listed, counting any that have been disposed of. It offers any curator the undo, with no time limit, until another import succeeds or all of those cores have been removed. An earlier import is never offered again, and nor is one from before there was an undo.
- An undo asks first, and says how many cores, votes and remarks will go. Any votes and remarks that arrive before it's confirmed go too. If it would be refused, it says why in place of asking.
- An undone import's cores leave the current shortlist, and the target stays as it is. A formation that no other core passes through goes too, and its record names the last of its cores in the sheet.
- A search of the cores and its filters may come to 32 KB, which is about 800 ticked formations.
- A vote is refused if the core's name, boxes or formations were corrected after the geologist saw them.
- Voting doesn't wait for a target, and remarks are open at all times. A remark, a vote that's sent again unchanged, and a round's being postponed or closed don't hold up approval.
- A core that has gone keeps its page, and can still be remarked on.
- The list of cores to go and a disposal's record name each core's formations. A printed list stops after about 10,000 cores, with a count of the rest. The download has no limit.
- People can change their own name, and are told if it's taken, even by someone who is only invited or has been disabled. Names that are already shared stay, but can't be respelled while they still match. The name that a curator gives in an invitation isn't checked.
- A disposal's record shows today's names for its curator and for the formations of the cores that went, and shows the spared cores as they stood. A formation's record shows today's name for its curator too.
