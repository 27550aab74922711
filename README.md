# Which Cores Can Go

This is a web app for a library of rock cores that has run out of shelves. The curator lists the cores and sets how many boxes must go, and geologists vote to keep or release each core. The app then proposes a disposal list, and spares any core that is the last example of a rock formation. It keeps a record of each list that the curator approves.

## A first cull
The app is written in Stet, and needs Node 22.15 or later to develop and test. Start it from this folder, where it saves its data in data/.

    ADMIN_EMAIL=you@example.com ADMIN_PASSWORD=a-long-password stet run

1. **Sign in.** Open http://127.0.0.1:8080 and give those details, which make you the curator.
2. **Import a sheet.** Press Import, paste these rows, and press "Import cores".

       Name,Boxes,Formations
       Ash,20,Chalk; Coal
       Birch,10,Chalk
       Cedar,5,Chalk

3. **Invite a geologist.** Under People, invite Ann at ann@example.com. With no mail settings, her link is printed in the terminal. Open it in a private window, choose a password, and sign in there as Ann.
4. **Set the target.** As the curator, go to Proposal, enter 10 for "Boxes to free", and press "Set target".
5. **Open a round.** Under Rounds, press "Open a round". Call it Spring, with a closing time tomorrow and a quorum of 1, which is the fewest release votes that a core needs. Press "Pick all 3 that match", and then "Open the round".
6. **Vote.** As Ann, press Release beside Ash and Birch, and Keep beside Cedar.
7. **Close the round.** As the curator, press "Close now" and confirm.
8. **Approve the list.** Press "Review the list". Birch is to go, and Ash is spared as "The only core of Coal in the library." Press "Approve disposal" and confirm.

You now see the record of Disposal 1, which you can print or download. Ash and Cedar are still on the shelves. NOTES.md has the rules in full.

## Limits
**The app only knows what the catalog says,** so check that before you approve a list.
- A core that's listed twice is only caught if the two names match on their letters and digits, as Ash 1 and ash-1 do. Ash 01, Ash No. 1, a look-alike letter from another alphabet and a pair that was saved before this check all get through. Until one is removed they count as two examples, so the real core can be proposed for disposal.
- A double listing can't be removed once its twin has gone, if it's then a formation's last core.
- Capitals match by English rules, so İzmir 1 and izmir 1 count as two cores.
- An import can't catch every slip in a sheet. "Chalk and Coal", "Chalk/Coal" and a word for a ditto mark, such as "do." or "same", each become one new formation. A formation under Locality or Notes is only text. Two ditto marks under Notes, in a sheet that's typed with commas, swallow the rows between them.
- A curator can take a formation off its only core, which leaves a record.

**It knows accounts, and not people.**
- A curator can invite themselves as a geologist under a second address.
- A name that only looks like someone else's gets through, such as "Curator." or one with a letter from another alphabet. A curator can also invite someone under a name that's taken, and names that were already shared stay.
- A disabled curator's invitations still work, and People doesn't show that an invitation wasn't delivered.
- Votes aren't anonymous, since the server stores who cast them, and someone who watches the totals may work it out.

**A screen can lose work, or mislead.**
- A reload drops a shortlist's picks, and when two curators correct one core, "Keep mine" doesn't show the other curator's formations.
- A correction's warning counts the votes that the page has heard of, and any others are cleared too.
- After a backup is restored, approving a list that was shown earlier can dispose of a different one.
- A disposal's record shows today's names for its curator and for the formations of the cores that went.
- A round closes by the server's clock, so setting that back can reopen it until the closing has been saved, which is within a few seconds or at the next start.

**A very large library runs out of memory, or slows down.**
- The list of cores ran out of memory at 180,000 cores, which named 700,000 formations between them, counting repeats.
- The formations screen ran out at 620,000 records of formations that had left, though 520,000 could be sent.
- Approval ran out, and saved nothing, with 5,000 cores that had names of 55 characters and shared 100 formations.
- A core's page failed at 40,000 of the longest remarks, though 10,000 could be sent.
- With 20 geologists voting at once, a vote took 0.1 seconds to show among 2,000 cores, but usually 2.6 and at worst 16 among 50,000.

## What's proved, and what's only tested
The proofs are about calls that finish, without a crash and within the server's limits on time and memory. They assume that Stet's store works as it says and never gives a new core a removed one's id, and that signing in finds the right person and role. Apart from asking first, they're about the server and not the screens.

These things are proved:
- **The list** considers just the cores on the shelves that have a release majority. After a first round has opened, they also need a place on the current shortlist and its quorum. It takes them by margin and then by boxes until enough are freed, and spares one just if it's by then a formation's last. The page is sent that list, with its reasons.
- **Every formation keeps a core on the shelves,** after any change. None leaves the catalog or is renamed without a record, and no record is changed or lost.
- **Only a curator** changes the catalog or the target, runs a round or approves a list.
- **An approval** is accepted just when a curator sends the latest list's number, no round is open and the list isn't empty. Any change to a vote, a core, a formation, the target or a shortlist gives the list a new number. Exactly that list goes, and what it doesn't free becomes the target. The saved disposal, its cores and their votes never change.
- **A vote** that's accepted is saved as it was sent, and a core's totals are its votes. Nobody has two on a core, and a curator never casts one. A correction that gives a core a different name or different formations clears its votes. Otherwise nobody changes another's vote or remark, except by removing its core.
- **A round** opens only when the last has ended. Its quorum never changes, its shortlist never grows, and no change reopens it. After a first round has opened, geologists only vote on the shortlist of a round that's open by the server's clock.
- **Undoing an import** removes just the latest import's cores that are still listed, with their votes, their remarks and the formations that no other core passes through. An undo that's refused changes nothing.
- **Screens ask first.** None approves a list, removes a core, undoes an import, closes or abandons a round, or lets a correction take a formation out of the catalog, until a dialog has been answered yes.
- **No query that reads the library shows how anyone else voted,** or whether they did, apart from the totals.
- **Nobody changes their own name** to one that matches someone else's.

Everything else is only tested. In particular, that's true of:
- what a screen shows, warns of and sends, including the number of the list that the curator saw, and asking before votes are cleared
- reading a sheet, and saving a core with the formations that were typed or imported
- which names match or count as different, though each save checks that a new core's or formation's name is free
- who may read what or manage people, and that no other call or refusal gives a vote away
- that a call succeeds when it should, apart from an approval, an undo and opening a round
- that a start notices wrong totals in data that another release saved
- lost replies, crashes, races and speed.

The tests also compare the whole server with a plain model, open libraries that three earlier releases saved, and time the main calls with 50,000 cores. The Print button, and how a long record breaks into sheets, have only been tried by hand.

## Working on it
    stet run --watch                  # serves the page on port 8081, and takes each edit
    stet prove --thorough             # proves the claims
    stet test --thorough --scripts    # runs the tests, some of them in Chromium
    stet accept                       # records the saved types, after they change

With `--watch`, change the 8080 in a printed link to 8081.

Read AGENTS.md, and then start with src/planner.stet, which works out the list. src/state.stet has the saved data, src/rules.stet lists its rules, src/meaning.stet has the terms that its claims are made in, and src/access.stet says who may do what. Most other files in src/ export what the screens in site/src/ call, and share/ has what both sides use.

The page uses Stet's look, data table, dialogs, toasts, menus, tooltips, MultiSelect, file button, avatars and icons. It leaves out these parts:
- Tabs, since each screen has an address of its own.
- Shortcuts, since a stray key shouldn't cast a vote.
- The data table's selection, for picking a shortlist, since it can't be given the matching rows of pages that it hasn't shown.
- The data table's editing grid and the upload queue, since a core is checked and saved whole, and an import is sent as text that can be corrected first.

## Putting it online
Stet's pages are experimental, and `stet doc KNOWN.pages` lists their known bugs.

For a hosting service, run `stet release --verify --target x86_64-linux-gnu` and then `stet deploy docker`, which adds a Dockerfile and out/backup. Ship everything in out/, and give it these settings. `stet doc DEPLOY BACKUPS` has the rest.
- HOST=0.0.0.0 serves other machines, and PORT is 8080 by default. HOSTS lists the names that people call it by, separated by commas, such as notes.example.com or a router's nas.lan or nas.fritz.box. The server refuses any other, apart from an address or a local name such as localhost.
- STET_BEHIND_PROXY=https says that a proxy in front of it handles TLS. With no proxy, as on a local network, set it to `none`. Passwords and cookies then travel unencrypted.
- DATA is the folder that it saves in, which has to be on a disk that lasts. After the first start, set DATA_THERE=1, so that it won't start empty if that disk is missing. Back it up with `out/backup --from FOLDER --to NEW_FOLDER`, and never with cp.
- ADMIN_EMAIL and ADMIN_PASSWORD add the first curator. Use an address that's yours, since its mail can reset the password. If no curator can sign in, a new address adds another.
- SMTP is the mail relay's HOST:PORT, and SMTP_LOGIN is user:password@HOST if it needs a login. MAIL_FROM is the sender's address, and SITE_URL is where a mail's links lead.
