# Playcircle

A playgroup planner for a children's online play club. Guardians choose who their children may play, build or chat with, and hosts set up playrooms. The app works out which rooms each child can join, whose yes is missing for the others, and what else everyone inside may share. A withdrawn approval pauses the rooms that relied on it, on every open screen. The playing itself happens elsewhere, so it's the host who stops a session that has begun.

SPEC.md is the brief, and NOTES.md has the club's rules and the open questions.

## Starting it

    ADMIN_EMAIL=you@example.com ADMIN_PASSWORD=a-long-password stet run --watch

Open http://127.0.0.1:8081 and sign in as that admin, who can also host. Others create an account, with a code that `stet run` prints in place of a mail, and wait until a host lets them in under People. Admins give roles there, and can demote or disable each other. The server also starts with no settings, but then nobody can let anyone in. `--watch` and the tests need Node 22.15 or later.

## What's proved and what's tested
`stet prove` shows these of every change that the server can save, and so for sign-ups that arrive at once too:
- Whenever a child joins a room, both families have approved its planned activity for every pair then inside.
- Only a child's guardian changes the approvals given for them, edits or removes them, or signs them up. Nobody is signed up for a room that's over.
- Only their guardian, the room's host or an admin takes a child out.
- Only a host or an admin sets up a room, and only that host or an admin changes or cancels it. Its activity doesn't change while anyone is signed up.

It also shows these of the functions that decide them. That their answers reach the right screen is only tested.
- A room that isn't over is paused exactly when a pair inside lacks a yes for its planned activity. Its further activities are exactly the others that every pair has both yeses for, and it has none while it's paused.
- A child is found able to join exactly when the room isn't over, full or paused, both families have approved it with each child inside, and no clashing room was found. Finding a clash is only tested.
- A room's directions are read only for its host, an admin, or a family inside while it isn't paused. The helpers that say who those people are have only tests.

These are checked on every save, and not proved: no child is in two rooms at once, a room has no more children than places, and only an admin shuts a family out.

The rest is only tested, by `stet test`. That includes who sees what (src/secrets.tests and src/access.tests), that a withdrawal is always accepted, races, lost replies, crashes, and all of the page. src/rooms.tests compares the server with a plain model on random steps.

## The code
- src/ is the server. Start with state.stet for the data and its rules, agreement.stet for what a group may do, and access.stet for who may see what.
- site/ is the page, which starts in site/src/app.stet, and share/ has what both sides use.
- After a saved type changes, run `stet accept`. `stet release` writes the server, with the page in it, to out/.

The page uses Stet's look, data_table, dialog, menus, tabs, toasts, relative_time, avatar and icons. It leaves out combobox, since a guardian needs to see both families' answers beside each child, which the searchable table shows. It also leaves out tooltips, so that every reason can be read on a phone.

## Putting it online
Stet's pages are experimental, and `stet doc KNOWN.pages` lists their known bugs.

For a hosting service, run `stet release --verify --target x86_64-linux-gnu` and then `stet deploy docker`, which adds a Dockerfile and out/backup. Ship everything in out/, and give it these settings. `stet doc DEPLOY BACKUPS` has the rest.
- HOST=0.0.0.0 serves other machines, and PORT is 8080 by default. HOSTS lists the names that people call it by, separated by commas, such as notes.example.com or a router's nas.lan or nas.fritz.box. The server refuses any other, apart from an address or a local name such as localhost.
- STET_BEHIND_PROXY=https says that a proxy in front of it handles TLS. With no proxy, as on a local network, set it to `none`. Passwords and cookies then travel unencrypted.
- DATA is the folder that it saves in, which has to be on a disk that lasts. After the first start, set DATA_THERE=1, so that it won't start empty if that disk is missing. Back it up with `out/backup --from FOLDER --to NEW_FOLDER`, and never with cp.
- ADMIN_EMAIL and ADMIN_PASSWORD add an admin. Use an address that's yours, since its mail can reset the password. If no admin can sign in, a new address adds another.
- SMTP is the mail relay's HOST:PORT, and SMTP_LOGIN is user:password@HOST if it needs a login. MAIL_FROM is the sender's address, and SITE_URL is where a mail's links lead.
