# Playcircle

A playgroup planner for a children's online play club. Guardians choose who their children may play, build or chat with, and hosts set up playrooms. The app works out which rooms each child can join, whose yes is missing for the others, and what else everyone inside may share. A withdrawn approval pauses the rooms that relied on it, on every open screen. A child who can't join yet can go on a room's waiting list, and is signed up as soon as they can be. Their guardian is then mailed what they need to get in. The playing itself happens elsewhere, so it's the host who stops a session that has begun.

A room's "Open the link" goes from the first "https://" in its directions to the next space of any kind or line break, less any periods, commas, colons, semicolons, exclamation or question marks, quotation marks and closing brackets at its end. So an address that really ends in one of those is cut short.

SPEC.md is the brief, and NOTES.md has the club's rules and the open questions.

## Starting it

    ADMIN_EMAIL=you@example.com ADMIN_PASSWORD=a-long-password stet run --watch

Open http://127.0.0.1:8081 and sign in as that admin, who can also host. Others create an account, with a code that `stet run` prints in place of a mail, and wait until a host lets them in under People. Admins give roles there, and can demote or disable each other. Disabling a host, or making them a guardian, cancels their rooms that aren't over. Disabling or demoting someone also withdraws the unaccepted invitations that they could no longer send. The server also starts with no settings, but then nobody can let anyone in. `--watch` and the tests need Node 22.15 or later.

## What's proved and what's tested
`stet prove` shows these of **every change that the server can save,** and so for sign-ups that arrive at once too:
- Whenever a child joins a room, both families have approved its planned activity for every pair then inside.
- Only a child's guardian gives or withdraws approvals on their behalf, edits or removes them, or signs them up, by hand or through a waiting list. Nobody is signed up for a room that's over.
- Only their guardian, the room's host or an admin takes a child out. A waiting list can too, but only as it gives the child a place, and only from a room that hasn't begun and that the guardian chose to give up.
- Only a child's guardian starts, changes or stops their wait. It otherwise ends only for a reason that NOTES.md lists. A wait keeps its position in the club's order, and a new one goes last.
- Only a host or an admin sets up a room, and only that host or an admin changes or cancels it. Its activity doesn't change while anyone is signed up.
- No child is in a room twice, or in two rooms that overlap and aren't over.
- No edit can put a room's end in the past. A room that's over keeps its plan, its directions and its children, apart from one who is removed from the club. A removed child is in no room, and their own family's approvals for them and about them are gone.
- Only an admin disables a family. It then has no child in a room that isn't over, hosts no such room, and can't set one up.
- When a child's nickname or age group changes, each other family that has a yes for them, or a notice about them already, has a notice with the new details. It keeps the old details until that family dismisses it.
- No new or changed nickname, guardian's name or room title has a line break, a control character or a direction override. The list of those characters is only tested.
- Only its family dismisses a notice, only a host or an admin sets someone else's name, and nobody's role is set back to waiting.

It shows these of **the waiting lists,** which move at the end of every save (src/waiting_lists.stet):
- A list signs up only a child who is waiting for that room, before it begins, and when every rule for joining allows it. It takes the child out of the rooms that overlap the new one, and no others. That the room still has the activity that they waited for is checked each time.
- No child is left waiting for a place that they could have, and each place goes to the oldest wait in the club that can be met. That holds as long as every save hands the lists all that it changed, which is only tested. The passing of time alone never lets a wait be met.
- A notice of a place, or of a room given up, doesn't record whose action it was. Who gets one is only tested.

It shows these of **the mail about a place** (src/place_mail.stet):
- The save that gives a place from a list asks for one mail about it, and nothing else asks for such a mail. That save never waits for the relay, and isn't refused because of it. That the mail is then kept, and tried until it goes out, is only tested.
- A mail counts as done only once the relay has taken it, the child no longer has the place, or their family is disabled.
- It has one recipient, the child's guardian. Finding their address is only tested.
- The facts that are gathered for it are current: the child's nickname, and the room's title, activity, host and times. They include the directions exactly when the room is neither paused nor over. Writing the mail from those facts is only tested. So it isn't proved that the mail itself has them, lists the rooms given up, or names no other child.

It shows these of **single calls** to the server, before the waiting lists move. The server takes the page's word for what someone saw. Whether they really saw it is only tested.
- A guardian's withdrawal is always accepted, unless it pairs a child with themselves, and the approval is then gone. Approving or withdrawing changes just the pairs and activities that the call names, and both ways for brothers and sisters.
- A guardian's yes is accepted exactly when each friend is another child in the club, with the nickname and age group that the guardian saw, and their screen had counted every no that the family has given to any part of it. A no about a child in the club always comes after the pair's count so far, and no later answer erases it. That a screen gets the right count, and sends it back, is only tested.
- A guardian can always stop their child's wait. A wait starts only for the activity and time that they saw, and gives up no room that they didn't name. That it isn't refused without reason is only tested.
- A new sign-up is accepted exactly when it's from the child's guardian, who isn't disabled and saw the current activity and time, the room isn't over, full or paused, both families have approved it with each child inside, and the child has no other room then.
- A guardian can take their child out of any room that isn't over, and so can its host if they saw the room as it is. Everyone else keeps their place.
- A host who isn't disabled can always set up a room that starts within the next year, unless its title has a character that isn't allowed. A host can cancel one of theirs that isn't over if they saw how many children are in it.
- Someone whom an admin makes a guardian then hosts no room that isn't over. Giving a role changes no other room.
- Disabling someone, or lowering their role, takes off the club's records each unaccepted invitation of theirs that they could no longer send. That its link then stops working, and that no other invitation goes, is only tested.
- A host or an admin can't let someone in under a name that another member holds, or give them such a name along with a role. Which names count as the same, and that no other name is refused, is only tested.
- A notice of a child's new details is dismissed exactly when the family saw its latest version. That each change makes a new version is only tested.

It shows these of **the functions that work out what's shown.** That their answers reach the reply and the screen is only tested.
- A child is found able to join a room that they aren't in exactly when a sign-up would find it open to them, as above.
- A room that isn't over is paused exactly when a pair inside lacks a yes for its planned activity. Its further activities are exactly the others that every pair has both yeses for, and it has none while it's paused.

It shows these of **who sees what** (src/privacy.stet). They cover the reason given for refusing a sign-up, and every query but the list of people. They don't cover what a notice's own words might give away.
- A reply tells nothing about approvals or directions beyond what NOTES.md lets that person know. So it doesn't tell a "no" from no answer, or tell anyone but a pair's two families which of them withdrew.
- It tells nothing about other families' waits, apart from how many are waiting for a room and the turns of the user's own children. Counting those is only tested. So is what the reply to starting a wait tells.
- A guardian who edits their child can't tell who was notified, from the reply or from a query. For their own list of such notices, that's only tested.
- Someone who is waiting to be let in learns of no child or room from those queries.
- Any query, even a new one, can open only its user's own notices, and can open approvals and directions only through the functions that src/main.stet lists. Those tell about a pair only to its two families, to a room's host and the admins for its planned activity, or as part of what a whole room allows.

**Where the proofs stop.** They trust Stet's store and sign-in, and are about calls that return, so a save, even a withdrawal, can still be refused if the disk fails or the server is full or overloaded. "Over" goes by the server's clock, so setting that back can reopen a room, even one whose host or whose families have been disabled, or bring back a wait that ended as its room began. The proofs about replies say nothing of timing, and a new query needs its own, which src/privacy.tests insists on. Without one, it could tell whether a family has answered or been notified, who is waiting, or whether two answers are the same, or show a child or a room without asking src/access.stet.

That a room has no more children than places, that no other route makes a guardian of someone who keeps a room, that nobody who is disabled or made a guardian keeps an invitation, that an invitation is recorded under its own sender until its account goes, that a child waits for at most ten rooms, and that a wait ends with its room, its child or their family, are **checked on every save.** So is each of the rules about saves above, except that nobody's role is set back to waiting.

The rest is **only tested,** by `stet test`. REVIEWS.md has cases that those tests miss.
- Who sees email addresses, what visitors are sent, what the other mutations' refusals tell, and hiding a disabled family's children (src/secrets.tests, src/access.tests and src/departures.tests).
- When a change to a room's plan is accepted, who gets a notice about a room, that nobody else gets one about a child, which rooms are listed, whose yes is shown as missing, what a waiting family is shown, and whom a host is advised to take out. src/model.tests compares all of that, and the rules above, with a plain model of a club on random steps, and src/rooms.tests does so for one room.
- That nothing is approved until a guardian says so. src/main.stet lists the few functions that can make a private row, but a later mutation could still copy a saved approval to another friend.
- That a press approves only what it offered, even just after the guardian's own save or when it's slow to arrive (src/consent.tests, src/quick_presses.tests and src/late_yes.tests), and that nobody's change closes a withdrawal's question (src/withdrawing.tests).
- Which invitations stay, which src/invitations.tests compares with a plain model, and where "Open the link" leads (site/src/room_screen.tests).
- That the page is right about who will see something (src/promises.tests), and that children who share a nickname can be told apart (src/namesakes.tests).
- Which names are refused or count as the same (src/names.tests and src/guardian_names.tests), and that the page asks before it lets someone in, makes an admin or cancels a host's rooms (src/people.tests and src/departures.tests).
- The notices about waits, and the page's buttons for them (src/waiting_lists.tests and src/waits_page.tests).
- What a mail says and in which time zone, and that it outlasts outages and crashes (src/place_letter.tests, src/place_mail.tests and src/late_mail.tests). The model covers who is mailed about what.
- Who may give a role, the limits on a family, races, lost replies, crashes, and all of the page. Each race is tried in only about ten orders.

## The code
- src/ is the server. Start with state.stet for the data and its rules, agreement.stet for what a group may do, access.stet for who may see what, waiting_lists.stet for who gets a place, and place_mail.stet for the mail about it. privacy.stet and src/proofs/ are only for proofs, and proofs/ holds those that took long to find.
- site/ is the page, which starts in site/src/app.stet, and share/ has what both sides use.
- After a saved type changes, run `stet accept`. `stet release` writes the server, with the page in it, to out/.

The page uses Stet's look, data_table, dialog, menus, tabs, toasts, relative_time, avatar and icons. It leaves out combobox, since a guardian needs to see both families' answers beside each child, which the searchable table shows. It also leaves out tooltips, so that every reason can be read on a phone. A guardian's buttons use site/src/decisions.stet in place of `calls.deciding_on`, which misses a change that comes with the reply to the person's own save. A host's take-out and cancel still use that, so they can miss one that comes in that way while their question is open.

## Putting it online
Stet's pages are experimental, and `stet doc KNOWN.pages` lists their known bugs.

Each open screen of rooms, approvals or home works out every coming room afresh every two seconds. With 300 rooms of eight children, that takes about a quarter of a second for a family of two, and over a second for one of twelve.

A save tries only the waits that it could affect. With 3,000 children and 30,000 waits, passing a place down a chain of 3,000 rooms took a quarter of a second, and disabling a host, which gave 3,000 children a place, took 0.4 s.

Mail about a place waits in the store until the relay takes it. In an outage it's tried about once a minute, and each failure is logged. One that the relay refuses is tried every few minutes, with no end. While the mail settings are missing or wrong, the server logs that as it starts, and keeps the mail for when they're right. A save that gave 3,000 places took 0.18 s, and a relay on the same machine had their mails 6 s later.

Data from any earlier release opens as it is, and places from before that mail bring none. Once anyone has answered about a friend or sent an invitation, going back to an earlier build takes a backup.

**Invitations from before this release have no recorded sender, so they stay** when whoever sent them is disabled or demoted. Look under People for any that say "Invited", and withdraw them or send them again. Disabling someone who had 2,000 newer ones took 40 ms.

There's no limit on rooms, notices or accounts that are waiting to be let in, and past rooms are kept for good. They're all held in memory, so keep an eye on that. A host who filled the server with rooms would use up its reserve too, and then even a withdrawal is refused.

For a hosting service, run `stet release --verify --target x86_64-linux-gnu` and then `stet deploy docker`, which adds a Dockerfile and out/backup. Ship everything in out/, and give it these settings. `stet doc DEPLOY BACKUPS` has the rest.
- HOST=0.0.0.0 serves other machines, and PORT is 8080 by default. HOSTS lists the names that people call it by, separated by commas, such as notes.example.com or a router's nas.lan or nas.fritz.box. The server refuses any other, apart from an address or a local name such as localhost.
- STET_BEHIND_PROXY=https says that a proxy in front of it handles TLS. With no proxy, as on a local network, set it to `none`. Passwords and cookies then travel unencrypted.
- DATA is the folder that it saves in, which has to be on a disk that lasts. After the first start, set DATA_THERE=1, so that it won't start empty if that disk is missing. Back it up with `out/backup --from FOLDER --to NEW_FOLDER`, and never with cp.
- ADMIN_EMAIL and ADMIN_PASSWORD add an admin. Use an address that's yours, since its mail can reset the password. If no admin can sign in, a new address adds another.
- SMTP is the mail relay's HOST:PORT, and SMTP_LOGIN is user:password@HOST if it needs a login. MAIL_FROM is the sender's address, and SITE_URL is where a mail's links lead.
- CLUB_TIME_ZONE is the zone of the times in a mail, by its IANA name, as in `CLUB_TIME_ZONE=Europe/Oslo`. It's UTC unless it's set, and the server won't start with a name that it doesn't know. The page still shows each reader's own time. The zones' rules are built in, so rebuild with a newer Stet if your country changes its clocks.
