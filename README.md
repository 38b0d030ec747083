# Playcircle

Playcircle is a playgroup planner for a children's online play club. Guardians choose who their children may play, build or chat with, and hosts set up playrooms, each with a planned activity. The app works out which rooms each child can join, whose yes is missing for the others, and what else everyone inside may share. If a guardian withdraws an approval, the rooms that relied on it show as paused on every open screen. A child who can't join yet can go on a room's waiting list, and their guardian is mailed when they get a place. The playing itself happens elsewhere, at a link or a password that the host gives to the families inside.

SPEC.md is the brief, and NOTES.md has the club's rules.

## Trying it
You need Stet, and Node 22.15 or later. This command starts the club, which is empty the first time, and saves it in data/.

    ADMIN_EMAIL=you@example.com ADMIN_PASSWORD=a-long-password stet run --watch

Once it has finished building, open http://127.0.0.1:8081 in three different browsers or browser profiles. One is for you, and the others are for two guardians, Ann and Bo.

1. As Ann, press **Create an account**. Enter ann@example.com, the name Ann and a password, and press **Join**. The terminal prints a code in place of a mail. Enter that, and press **Join** again. She's now "on the doorstep". Do the same as Bo, with bo@example.com.
2. As yourself, sign in with the address and the password from the command. Under **People**, press **Let in** and then **Let them in** for each of them.
3. Under **Rooms**, press **Set up a room**. Name it Karts, choose **Build** and a time tomorrow, and press **Open for sign-ups**. Then go back to **Home**.
4. As Ann, press **Add a child**, and add Mia. As Bo, add Leo.
5. As Ann, go to **Approvals**, and turn on Leo's switch for **Build**. It says "Waiting for them". Bo's home screen now asks "May Leo and Mia build together?" Press **Approve** there.
6. As each guardian, go to **Rooms** and press **Sign up**. Karts now shows "2 of 6 places".
7. As Ann, go back to **Approvals** and turn that switch off. She's told "That will pause Karts until one of them is taken out." Press **Withdraw**. Within a few seconds, Bo's list shows Karts as "Paused", and your home screen says "Karts is paused."
8. As yourself, press **See why**. The room names the pair, Mia and Leo. Press **Take out to resume** beside Leo, and then **Take out**. The pause ends with Mia still inside, and Bo's home screen says "Club admin took Leo out of Karts."

You did the host's part there as an admin. Anyone can create an account, and then waits until a host or an admin lets them in. Someone who is invited under People is let in already. A host can invite only guardians. Admins invite people with any role, give roles and disable accounts, including each other's.

## What's proved and what's tested
`stet prove` checks the proofs, and `stet test` runs the tests.

**The brief's three rules are proved on the server.**
1. A room allows an activity only if both families have approved it for every pair inside. The server finds a room that isn't over to be paused exactly when a pair lacks a yes for its planned activity. Otherwise it finds just the further activities that every pair has both yeses for. That these answers reach the screen is only tested.
2. Joining never takes away a room's planned activity. This holds of every change that the server can save, and so of two sign-ups at once and of a place from a waiting list.
3. Guardians can change approvals only for their own children. This holds of every save too, whoever makes it.

**These are also proved.**
- A guardian's withdrawal is always accepted, unless it pairs their child with themselves, and the approval is then gone. A yes is accepted only with each friend's current nickname and age group, and only if it has counted every no that the family gave to any part of it. Either answer changes just the pairs and activities that it names. That the page sends what the guardian saw is only tested.
- A sign-up is accepted exactly when the rules for joining allow it. Only a child's guardian signs them up, by hand or by a wait, and only that guardian, the room's host or an admin has them taken out. No save puts a child in two rooms at once.
- Only a host or an admin sets up a room, and only that host or an admin changes or cancels it. A room that's over stays as it was, apart from a child who is removed from the club.
- Only an admin disables a family, which then has no child in a room that isn't over, and hosts no such room.
- When a child gets a new nickname or age group, each other family that has a yes for them has a notice of it.
- No child is left waiting for a place that they could have, and the oldest wait goes first. This relies on each save telling the lists all that it changed, which is only tested.
- Each place from a list asks for one mail, whose only recipient is the child's guardian. Finding their address, writing the mail and keeping it until it goes out are only tested.
- A query's reply tells no more about approvals, directions or other families' waits than NOTES.md allows, and tells someone who is waiting to be let in of no child or room. That leaves out the list of people, the counting of waits, a notice's own words, and how long a reply takes.

The proofs trust Stet's store and sign-in, and go by the server's clock. They're about calls that return, so a full disk or an overloaded server can still refuse a save.

**Some rules aren't proved, but are checked on every save.** A room has no more children than places, a child waits for at most ten rooms, and a wait ends with its room, its child or their family. Someone who is disabled or made a guardian keeps no invitation that's recorded as theirs, and nobody records one under another sender. That no way of making someone a guardian leaves them a room is checked too.

**Take everything else as only tested,** unless a claim in the code says otherwise. That includes all of the page, such as that a press approves only what it offered. It also includes that nothing is approved until a guardian says so, who sees email addresses, who gets a notice about a room, which names count as the same, who may give a role, and what happens after a crash or a lost reply. src/model.tests compares the server with a plain model of a club on random steps, and src/walkthrough.tests follows the example above. Each race is tried in only about ten orders.

## Known limits
- A host hears of a pause only by looking at the app, and nothing shows it once the room is over. Yet it's the host who has to stop a session that has begun.
- Any family can read an empty room's directions by signing up, and may still know them after leaving. The host isn't told, and has to change them by hand.
- Two children who share a nickname aren't named with their guardians on the ring's faces, or when a host's move is refused over a clash. That falls short of the rule in NOTES.md.
- Right-to-left nicknames and titles can change places on the screen, so a pause can seem to name the wrong pairs. The page also shows two spaces in a password as one.
- Searching Approvals also matches each row's hidden status, so "Ed" finds everyone who is "Agreed". A notice's "Review approvals" always opens the first child's tab, and a notice about a room gives no date or link.
- A wait follows its room to any time, so a child can get a place at a time that their guardian never saw. A full room hides that a yes is missing too. A guardian can be told that their child is signed up for a room which another of their waits gave up in the same save.
- No mail says that a place has gone again, or brings the directions that a mail left out during a pause. A mail can name another child if the host's title does.
- A host's first take-out is stopped if the room has changed while they had it open. But a take-out or a cancellation can miss a change that comes with the reply to their own save while its question is open.
- "Enable" gives a disabled admin everything back without asking, and making an admin a host withdraws their invitations of hosts and admins without asking.
- Nothing limits rooms, notices, mails about places or accounts that are waiting, and past rooms are kept for good, all in memory. So one host or guardian can fill the server, or use up the relay's allowance. A full server can refuse a take-out, and once its reserve has gone, even a withdrawal.
- Setting the server's clock back can reopen a room with its directions, even if its host or its families have been disabled, or bring back a wait.

## The code
The server is in src/. Start with state.stet for what's saved, rules/ for what every save has to pass, agreement.stet for what a group may do, and access.stet for who may see what. The page is in site/, and starts in site/src/app.stet. share/ has what both sides use. AGENTS.md says what to keep in mind when you change them.

The page uses Stet's look, data_table, dialog, menus, tabs, toasts, relative_time, avatar and icons. It leaves out combobox, since a guardian needs to see both families' answers beside each child, which the searchable table shows. It also leaves out tooltips, so that every reason can be read on a phone.

## Putting it online
Stet's pages are experimental, and `stet doc KNOWN.pages` lists their known bugs.

For a hosting service, run `stet release --verify --target x86_64-linux-gnu` and then `stet deploy docker`, which adds a Dockerfile and out/backup. Ship everything in out/, and give it these settings. `stet doc DEPLOY BACKUPS` has the rest.
- HOST=0.0.0.0 serves other machines, and PORT is 8080 by default. HOSTS lists the names that people call it by, separated by commas, such as notes.example.com or a router's nas.lan or nas.fritz.box. The server refuses any other, apart from an address or a local name such as localhost.
- STET_BEHIND_PROXY=https says that a proxy in front of it handles TLS. With no proxy, as on a local network, set it to `none`. Passwords and cookies then travel unencrypted.
- DATA is the folder that it saves in, which has to be on a disk that lasts. After the first start, set DATA_THERE=1, so that it won't start empty if that disk is missing. Back it up with `out/backup --from FOLDER --to NEW_FOLDER`, and never with cp.
- ADMIN_EMAIL and ADMIN_PASSWORD add an admin, without whom nobody can be let in. Use an address that's yours, since its mail can reset the password. If no admin can sign in, a new address adds another.
- SMTP is the mail relay's HOST:PORT, and SMTP_LOGIN is user:password@HOST if it needs a login. MAIL_FROM is the sender's address, and SITE_URL is where a mail's links lead.
- CLUB_TIME_ZONE is the zone of the times in a mail, by its IANA name, as in `CLUB_TIME_ZONE=Europe/Oslo`. It's UTC unless it's set, and the server won't start with a name that it doesn't know. The page still shows each reader's own time. The zones' rules are built in, so rebuild with a newer Stet if your country changes its clocks.

Mail about a place waits in the store until the relay takes it. In an outage it's tried about once a minute, and each failure is logged. One that the relay refuses is tried every few minutes, with no end. While the mail settings are missing or wrong, the server logs that as it starts, and keeps the mail for when they're right.

Each open screen of rooms, approvals or home works out every coming room afresh every two seconds. With 300 rooms of eight children, that takes about a quarter of a second for a family of two, and over a second for one of twelve. With 3,000 children and 30,000 waits, a save that gave 3,000 places took 0.4 s.

### Upgrading
Data from any earlier build opens as it is. A tab that's open during an upgrade may have its calls refused as out of date until it's reloaded.
- **Invitations that were sent before the app began to record their senders stay** when whoever sent them is disabled or demoted. Look under People for any that say "Invited", and withdraw them or send them again.
- That same change began to count each family's noes. Once anyone has answered about a friend or sent an invitation, going back to a build from before it takes a backup.
- A place that was given before the app began to mail about places brings no mail.
- A name or a title that was saved before its characters were checked stays usable, and is shown as it is, until it's changed. One with a direction override garbles the text around it.
- A room whose host was disabled or demoted before that began to cancel their rooms stays until an admin cancels it. Until then it still takes children, and gives out its directions.
