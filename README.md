# Which Cores Can Go

A web app for a core library that has run out of shelves. The curator lists the cores, by hand or from a spreadsheet, and sets how many boxes must go. The latest import can be undone from the import screen. The curator then opens a round, with a shortlist, a quorum and a closing time, and geologists vote to keep or release each core on it. The app proposes a disposal list, explains which cores it spared as the last of a formation, and keeps a record of each list that the curator approves. Until a library's first round, any core can be voted on at any time. NOTES.md has the rules, and any open questions.

**It only catches a core that's listed twice if the two names match on their letters and digits,** as Ash 1 and ash-1 do. Any other double listing is for the curator to catch. That includes Ash 01, Ash No. 1, a look-alike letter from another alphabet, and a pair that was saved before this check. Until one of the two is removed, they count as two examples, so the real core can be proposed for disposal.

**An import can't catch every slip in a sheet.** It refuses anything in a column that it doesn't read, a line break outside Notes, and a new formation that has a comma or has no letter or digit. These get through, so check the cores afterward:
- Two formations with anything else between them, as in "Chalk and Coal" or "Chalk/Coal", become one new formation. So does a word that stands for a ditto mark, such as "do." or "same".
- Two ditto marks under Notes, in a sheet that's typed with commas, swallow the rows between them, since they read as one note of several lines.
- A formation that's put under Locality or Notes is only text there.

**A person's name that only looks like another's isn't caught.** Nobody can change their name to someone else's, whatever its capitals, extra spaces or invisible characters. But "Curator." gets through, and so does a look-alike letter from another alphabet. A curator can also invite someone under a name that's taken, and names that were already shared stay.

## Starting it
It's written in Stet, and needs Node 22.15 or later to develop and test.

    ADMIN_EMAIL=you@example.com ADMIN_PASSWORD=a-long-password stet run --watch

Open http://127.0.0.1:8081 and sign in with those details, which make you the curator. Invite the geologists from People. With no mail settings, their links are printed in the terminal. Any curator can demote or disable another.

    stet prove --thorough             # proves the claims
    stet test --thorough --scripts    # runs the tests, some of them in Chromium
    stet accept                       # records the saved types, after they change

## What's proved, and what's only tested
The proofs are about calls that finish, without a crash and within the server's limits on time and memory. They assume that Stet's store works as it says, and that signing in finds the right person and role. Three gaps apply throughout:
- **They're about the catalog, and not the rock.** That a core is saved with the formations that the curator typed or imported is only tested, and an import misses the slips that are listed above. A curator can also take a formation off its only core, which leaves a record.
- **They're about accounts, and not people.** That only a curator invites people or changes their roles is only tested, and nothing stops a curator from inviting themselves as a geologist under a second address.
- **They're about the server, and not the screens,** apart from the rules about asking first. What a screen shows, what it warns of and what it sends are only tested. That includes sending back the number of the list or the import that the curator was shown.

**Proved of the proposed list** (src/planner.stet, `State.plan` and src/proposal.stet):
- It's worked out from just the cores on the shelves, each with its own saved boxes, formations and vote totals.
- It considers exactly the cores that have a release majority, are on the current shortlist and have its quorum. Before the first round, a majority is enough.
- The widest margin comes first, and in a tie the core with more boxes. That a further tie goes to the core that was listed first is only tested.
- It takes each in turn until enough boxes are freed, unless that core is by then a formation's last. It names exactly the formations that a spared core is the last of.
- Every formation keeps a core that isn't on the list.
- The page is sent that list, with its target and the right names, boxes, running totals, votes and reasons. The formations beside each core, the count in reserve, and what the lists of cores and formations say of the proposal are only tested.
- The cores under "Too few votes" are just the shortlisted ones with a majority but no quorum. Their names and figures are only tested.

**Proved of every change that the server saves,** including any kind that's added later (src/rules.stet):
- The catalog
  - Only a curator changes the catalog, the target or someone else's name.
  - Every formation has a core on the shelves, and none leaves the catalog while a core names it, even one that has been disposed of.
  - No formation leaves the catalog or changes its name without a new record, and no record is changed or lost. A record is only made for such a change, and has its time, its curator, the formation's old name and any new one. The core that it names, and how the records are read back, are only tested.
  - An import's record has its time, names only cores that were added with it, and is never changed or lost.
- Votes and remarks
  - A core's totals are its votes, and nobody has two votes on it. A curator never casts a vote.
  - A correction that gives a core a different name or different formations clears all of that core's votes, and no others. Which names count as different is only tested, and so is the date that its page gives for this.
  - Apart from that, nobody changes another's vote or remark, except by removing its core.
- Disposals
  - A core is only disposed of with a release majority and a curator's approval, and a disposal takes exactly the proposed list.
  - Each list has a revision number, and only the latest can be approved. The number rises with every change to a vote, a core, a formation, the target or a shortlist, and when a round opens or ends. So no two lists share a number, unless a backup is restored.
  - A disposal records its list's target and spared cores, and what it doesn't free becomes the new target.
  - A saved disposal, its cores and the votes on them never change. But its record shows today's names for its curator and for those cores' formations, and they can be renamed.
- Rounds
  - Only a curator opens, postpones, closes or abandons a round, or withdraws a core. No round opens until the last has ended.
  - Once a library has opened a round, a core is only disposed of if it's still on the current round's shortlist after closing, with that round's quorum. The disposal ends the round, and each names the other.
  - From then on too, a vote is only cast, changed or taken back on a shortlisted core, while its round is open. Only a correction or a removal clears one at any other time.
  - A round's name and quorum never change. While it's open, its closing time only moves later, or to the moment that a curator closes or abandons it. No change reopens it, or alters it once it has ended.
  - A shortlist starts with cores on the shelves and never grows. It only loses a core before its round ends, by a withdrawal or a removal, and a removed core doesn't stay on it.
  - A withdrawal has its core's name at the time, and is never changed or lost.

"Open" goes by the server's clock. Each closing is saved within a few seconds, or at the next start, and after that even a clock that's set back can't reopen the round. How soon it's saved is only tested.

These rules are also checked at each save, which is refused if it breaks one. So are two more: that a new core's or formation's name doesn't match another, which isn't proved, and that nobody changes their name to match someone else's.

Two of them, that every formation has a core and that totals are votes, are proved of a new library and of every change after that. Data that another release saved is checked for both when the server starts. That this check misses nothing is proved for the formations, and only tested for the totals.

**Proved of a correction** (src/catalog.stet and site/src/app.stet): it only takes a formation out of the catalog if the page tells the server that it warned of that one, and no screen says so until a dialog has been answered yes. That the dialog names the formation, and that a double click doesn't answer it, are only tested. So is asking before votes are cleared. That goes by the votes that the page has heard of, so one that arrives as the correction is being saved is cleared without having been counted in a warning.

**Proved of changing one's name** (src/account.stet): once it has changed, nobody else's matches it. Which names match, and that a free name is accepted, are only tested.

**Proved of undoing an import** (src/imports.stet and src/catalog.stet):
- An import's record names just the cores that it added.
- Only the latest import is offered, with the count of its cores that are still listed. It's offered for as long as any is.
- An undo is accepted just when a curator asks for the latest import, some of its cores are still listed, none has been disposed of, and they aren't all that's left of a formation whose other cores have been.
- It removes all of those cores and no others, with their votes, their remarks and their places on the current shortlist, and just the formations that no other core passes through. Every other vote and remark stays, and so does the target.
- An undo that's refused changes nothing.

This assumes that the store never gives a new core a removed one's id. The import's date, the counts in the question and the reasons for a refusal are only tested.

**Proved of voting** (src/voting.stet): a vote that's accepted is saved as it was sent, on that core and for that geologist, and changes no other.

**Proved of opening a round** (src/rounds.stet):
- It opens just when a curator asks, the last round has ended, the closing time is in the future, and 1 to 5,000 cores are picked, all on the shelves.
- It's saved with that name, quorum and time, and each picked core is on its shortlist.
- The page is told that a round is open just when it is.

Picking and counting cores, that a postponement or a withdrawal is saved as it was sent, the shortlist filter, a geologist's progress and the list of past rounds are only tested.

**Proved of approval** (src/disposals.stet and src/history.stet):
- It's accepted just when a curator sends the latest revision number, no round is open and the list isn't empty.
- Its record reads back with that list's target, cores and spared cores, and all of their reasons. Its date, and the names of its curator and its round, are only tested.

**Proved of asking first** (site/src/app.stet): no screen approves a list, removes a core, undoes an import, or closes or abandons a round until a dialog has been answered yes.

**Proved of privacy** (src/privacy.stet): none of the seventeen queries that read the library shows how anyone else voted, or whether they did, apart from the totals. Someone who watches the totals may still work it out. That the other calls give nothing away, even in a refusal, is only tested. A new query needs a proof of its own, and test/privacy_proofs.mjs fails until it has one. The compiler also checks that a vote is only opened by `access.own_vote` and by the checks on saved rows.

**Everything else is only tested.** That includes who may read what, that any other call succeeds when it should, the rules for names, reading a spreadsheet, lost replies, crashes, and speed.
- The scripts in test/ time long searches with 10,000 cores, and approval, an import, the other changes to the catalog and the main queries with 50,000. They also time each step of a round with a shortlist of 5,000, and undoing imports of up to 51,000 cores or 100,000 formations. The list of cores ran out of memory at 180,000 cores, which named 700,000 formations between them, counting repeats. REVIEWS.md has two other sizes at which memory ran out.
- src/model.tests compares the whole server with a plain model, on generated histories, with and without rounds, imports and undos.
- src/rounds.tests opens test/library_before_rounds, which the release before rounds saved.
- src/imports.tests and test/large_undo.mjs open test/library_before_undo, which the release before undo saved.
- src/names.tests compares the rules for names with a plain reading of them, on generated names. It also opens test/old_library, which was saved before those rules and has names that now match.
- src/formation_field.tests makes generated moves in a core's Formations field, and src/warnings.tests sends eight kinds of correction by six kinds of press.
- src/spreadsheet.tests and src/odd_sheets.tests import generated sheets, with other columns, wrong separators and ditto marks.
- Each of fourteen races is run in about 200 orders.
- A long record is tested to be whole in its print styles. How it breaks into sheets has only been looked at, in a PDF from Chromium, and that the Print button works has only been tried by hand.

## Finding your way
Start with src/planner.stet. src/state.stet has the saved data, src/rules.stet its rules, src/meaning.stet the terms that its claims are made in, and src/access.stet who may do what. Most other files in src/ export what the screens in site/src/ call, and share/ has what both sides use.

The page uses Stet's look, data table, dialogs, toasts, menus, tooltips, MultiSelect, file button, avatars and icons. It leaves out these parts:
- Tabs, since each screen has an address of its own.
- Shortcuts, since a stray key shouldn't cast a vote.
- The data table's selection, for picking a shortlist, since it can't be given the matching rows of pages that it hasn't shown.
- The data table's editing grid and the upload queue, since a core is checked and saved whole, and an import is sent as text that can be corrected first.

## Putting it online
Stet's pages are experimental, and `stet doc KNOWN.pages` lists their known bugs.

For a hosting service, run `stet release --verify --target x86_64-linux-gnu` and then `stet deploy docker`, which adds a Dockerfile and out/backup. Ship everything in out/, and give it these settings. `stet doc DEPLOY BACKUPS` has the rest.
- HOST=0.0.0.0 serves other machines, and PORT is 8080 by default. HOSTS lists the names that people call it by, separated by commas, such as notes.example.com or a router's nas.lan or nas.fritz.box. The server refuses any other, apart from an address or a local name such as localhost.
- STET_BEHIND_PROXY=https says that a proxy in front of it handles TLS. With no proxy, as on a local network, set it to `none`. Passwords and cookies then travel unencrypted.
- DATA is the folder that it saves in, which has to be on a disk that lasts. After the first start, set DATA_THERE=1, so that it won't start empty if that disk is missing. Back it up with `out/backup --from FOLDER --to NEW_FOLDER`, and never with cp.
- ADMIN_EMAIL and ADMIN_PASSWORD add the first curator. Use an address that's yours, since its mail can reset the password. If no curator can sign in, a new address adds another.
- SMTP is the mail relay's HOST:PORT, and SMTP_LOGIN is user:password@HOST if it needs a login. MAIL_FROM is the sender's address, and SITE_URL is where a mail's links lead.
