# Which Cores Can Go

A web app for a core library that has run out of shelves. The curator lists the cores, by hand or from a spreadsheet, and sets how many boxes must go. Geologists vote to keep or release each one. The app proposes a disposal list, explains which cores it spared as the last of a formation, and keeps a record of each list that the curator approves. NOTES.md has the rules, and the questions that the brief left open.

## Starting it
It's written in Stet, and needs Node 22.15 or later to develop and test.

    ADMIN_EMAIL=you@example.com ADMIN_PASSWORD=a-long-password stet run --watch

Open http://127.0.0.1:8081 and sign in with those details, which make you the curator. Invite the geologists from People. With no mail settings, their links are printed in the terminal. Any curator can demote or disable another.

    stet prove --thorough             # proves the claims
    stet test --thorough --scripts    # runs the tests, some of them in Chromium
    stet accept                       # records the saved types, after they change

## What's proved, and what's only tested
**Proved of the planner** (src/planner.stet), for any cores, votes and target that it's given:
- It considers exactly the cores with a release majority, widest margin first.
- It takes each in turn until enough boxes are freed, unless that core is by then a formation's last. It names exactly the formations that a spared core is the last of.
- Every formation keeps a core.

How it breaks ties, reading its input from the store, and showing its answer are only tested.

**Proved of every mutation** (src/rules.stet), assuming that Stet's store works as it says:
- Only a curator changes the catalog or the target, or approves a disposal.
- A curator never casts a vote, and nobody changes another's vote or remark, except by removing its core.
- Each change to a vote, a core, a formation or the target raises the revision number, and a disposal is only saved with the latest one. That this is the number of the list on the curator's screen is only tested, and so is the helper that notices a change.
- A saved disposal, the cores that have gone and the votes on them never change.

**Checked on every save,** which is refused if it breaks one, and tested, but not proved:
- Every formation has a core on the shelves.
- A disposal takes exactly the planner's list, and no core goes without a release majority.
- A core's totals are its votes.

The compiler checks that a vote can be opened only by `access.own_vote` and by the checks on saved rows. That no reply shows someone else's vote is tested. So is everything else, including that the right people's calls succeed, the screens, races, lost replies, crashes, and a library of 10,000 cores.

## Finding your way
Start with src/planner.stet. src/state.stet has the saved data, src/rules.stet its rules, and src/access.stet who may do what. Most other files in src/ export what the screens in site/src/ call, and share/ has what both sides use.

The page uses Stet's look, data table, dialogs, toasts, menus, tooltips, MultiSelect, file button, avatars and icons. It leaves out these parts:
- Tabs, since each screen has an address of its own.
- Shortcuts, since a stray key shouldn't cast a vote.
- The data table's editing grid and the upload queue, since a core is checked and saved whole, and an import is sent as text that can be corrected first.

## Putting it online
Stet's pages are experimental, and `stet doc KNOWN.pages` lists their known bugs.

For a hosting service, run `stet release --verify --target x86_64-linux-gnu` and then `stet deploy docker`, which adds a Dockerfile and out/backup. Ship everything in out/, and give it these settings. `stet doc DEPLOY BACKUPS` has the rest.
- HOST=0.0.0.0 serves other machines, and PORT is 8080 by default. HOSTS lists the names that people call it by, separated by commas, such as notes.example.com or a router's nas.lan or nas.fritz.box. The server refuses any other, apart from an address or a local name such as localhost.
- STET_BEHIND_PROXY=https says that a proxy in front of it handles TLS. With no proxy, as on a local network, set it to `none`. Passwords and cookies then travel unencrypted.
- DATA is the folder that it saves in, which has to be on a disk that lasts. After the first start, set DATA_THERE=1, so that it won't start empty if that disk is missing. Back it up with `out/backup --from FOLDER --to NEW_FOLDER`, and never with cp.
- ADMIN_EMAIL and ADMIN_PASSWORD add the first curator. Use an address that's yours, since its mail can reset the password. If no curator can sign in, a new address adds another.
- SMTP is the mail relay's HOST:PORT, and SMTP_LOGIN is user:password@HOST if it needs a login. MAIL_FROM is the sender's address, and SITE_URL is where a mail's links lead.
