# Notes

## Rules that must always hold
Approvals
- A room allows an activity only if both families have approved it for every pair inside.
- Guardians can change approvals only for their own children. Hosts and admins are no exception.
- Nothing is approved until a guardian says so, and an approval is for one child, one friend and one activity.
- A press approves only what the guardian was shown. It's stopped once if its question, its switch, or the friend's nickname or age group has changed since, and what's new is shown. That goes for a change that comes with the reply to their own save too.
- A yes never overrides a no that the family gave after it. It's refused whole if they've said no to any part of it since the screen that was pressed last updated, even if the answer was no before too, or the no was pressed on that same screen. They're told why, and can then say yes afresh.
- A guardian can always say no or withdraw an approval, whatever that does to a room, and even if the friend has been removed. No change by anyone else stops it or closes its question. It withdraws just what was asked about, and a late no is saved over any yes.
- If a child whom a family has approved gets a new nickname or age group, that family has a notice until it dismisses one that showed it.

Rooms
- Joining never takes away a room's planned activity, even when two children are signed up at once, or a place comes from a waiting list.
- A room is paused exactly while a pair inside lacks its planned activity. A paused room allows nothing, and nobody joins it.
- Only a child's guardian signs them up. Only that guardian, the room's host or an admin takes them out. A waiting list does either only as the guardian asked.
- Only a host sets up a room, and only that host or an admin changes or cancels it.
- A room's planned activity doesn't change while anyone is signed up.
- A room never has more children than places. No child is in a room twice, or in two rooms at the same time.
- Only the passing of time ends a room, and nobody joins one that's over. It stays as it was, except that a child who is removed from the club leaves it.
- A disabled family has no child in a room that isn't over.
- Nobody who is disabled or made a guardian is left hosting a room that isn't over, even if they set one up at that moment.

Waiting lists
- No child is left waiting for a place that they could have, and nobody who asked later gets it ahead of them, even at the same moment.
- Only a child's guardian starts or stops their wait, and they can always stop it. Nobody reorders a list, not even an admin.
- Waiting holds no place, approves nobody, shows no directions, and doesn't affect what a room allows.
- A wait that has ended never comes back.

Mail
- Trouble with mail never delays, refuses or undoes a change in the club.
- An outage or a restart doesn't keep a guardian from hearing of their child's place.
- A mail about a child goes to their guardian alone, and names no other child. What a host typed as a title or directions is passed on, whatever it says.

Members
- Nobody is let in or invited under another member's name, by any route, even when two hosts act at once.
- Nobody gets in by an invitation that its sender may no longer give. The exceptions are one with no recorded sender, and one whose role an admin has raised, as below.

Who sees what
- Visitors, and people who are waiting to be let in, see no child and no room.
- Everyone in the club sees each child's nickname, animal, age group and guardian's name, and each room's plan, who is in it and what it allows. That goes for a room of just two children too.
- Only the two families see what each of them has approved, apart from what follows from what a room allows. Neither can tell the other's "no" from "not answered yet".
- A room's host and the admins also see which pairs have paused it, but not which of a pair's two families withdrew.
- A room's directions, such as its link, go only to its host, the admins and the families inside, and not to those families while it's paused. That goes for a mail too, as things stand when it's sent.
- A guardian can't tell who was notified of their child's new details.
- Only a child's own family is shown that they're waiting. Everyone else, hosts and admins included, sees only how many are, and who is inside once they get a place.
- A notice of a place from a list never says whose action freed it.
- Only hosts and admins see email addresses.

## Other rules
Members
- Before someone is let in, with any role, or made an admin, the page asks, and gives their name, their email address and what they'll be able to do. A host can correct the name as they let someone in.
- An invitation belongs to whoever sent it last. If an admin raises its role, even past what its sender may give, it still works and is still the sender's. So it stays if that admin is disabled.
- Disabling someone, or lowering their role, withdraws each unaccepted invitation of theirs that they could no longer send, going by the role that it would now give. Enabling or promoting them brings none back.
- Disabling someone, or making them a guardian, cancels for good all their rooms that aren't over. Families are told of the cancellation, and not of a take-out as well. The admin is first told how many rooms and that the invitations will go, and is never refused because the number has changed.
- A disabled family's children are taken out of the rooms that aren't over. They're hidden until it's enabled again, except in past rooms and from a guardian who still has an approval to withdraw.

Names
- A member's name is taken whatever its capitals, spacing or invisible characters. Invited and disabled members hold theirs, but someone who is waiting doesn't, even once they're disabled. Creating an account never reveals that a name is taken.
- A name that members already share, as the admins whom the server's settings add do, stays usable. A pending invitation can always be sent again under its own name.
- A family's children have different nicknames, compared without their capitals, invisible characters or repeated spaces. In any name, letters that only look alike are different.
- A new or changed nickname, guardian's name or title can't have a line break, a control character, or a direction override, embedding or isolate. The first two also have to have something visible in them.
- Where two children in a room or a list have the same nickname, each is named with their guardian.

Children and approvals
- A family is one account, which may be a host's or an admin's. It has at most 12 children, and only it edits or removes them.
- Removing a child takes them out of every room, and erases the approvals that their own family gave for them or about them.
- Brothers and sisters need an approval too. Their guardian speaks for both sides, with one switch.
- A room's "Approve…" question doesn't update, so any no to what it asks since it was opened counts against its yes.
- A guardian's own change to a switch doesn't stop their next press. Someone else's change stops counting once the guardian decides on something else, ten minutes or more after it was drawn.
- The notice of a child's new nickname or age group goes once to each other family with any yes standing for them, and gives the guardian's name and the old and new details. It keeps the old details and shows the latest, even if the yes is withdrawn, or the child is changed back or removed.

Rooms
- A room has 2 to 10 places, and lasts 15 minutes to 4 hours. It's set up for, or moved to, a time within the next year, and the families keep their places in a move.
- A child can still join a room that has begun, even straight from an overlapping room that's over. Being taken out isn't a ban.
- A host can shorten a room that has begun, as long as its end is still to come. To stop it at once, they cancel it.
- A sign-up or a wait is refused if the room's activity or time has changed since the guardian saw it.
- A host's taking a child out is refused if who's inside, or whether the room is paused, has changed since they saw it. So is canceling, if the number of children has.
- A family gets a notice when someone else takes their child out of a room, or moves or cancels it.
- A room that's over shows only its plan and who was signed up. Its host and the admins can still read its directions, on its form. The list of past rooms has the latest 30.
- "Open the link" goes from the first "https://" in a room's directions to the next space of any kind or line break, less any periods, commas, colons, semicolons, ellipses, exclamation or question marks, quotation marks and closing brackets at its end.

Waiting lists
- A child who can't join a room that hasn't begun can be put on its waiting list. One who can join by then is simply signed up, with no notice, even if the room has begun.
- A child waits for at most ten rooms. An eleventh is refused even if giving up another room would get them in at once.
- A guardian chooses whether a wait gives up the child's other rooms at that time. That covers just the rooms that they were shown, even if the child leaves one and rejoins it. The child leaves them only on getting the place, and only those that still overlap it. A clash with any other room, or with one that has begun, keeps the child waiting.
- Asking again replaces that choice, and keeps the turn. Stopping a wait loses the turn, and doesn't take out a child who has just got the place.
- Once the rest of a change is done, and in the same save, the oldest wait in the club that can be met is met, and so on until none can. Every rule for joining applies. A child who can't join yet keeps their turn and holds up nobody, and children who each wait for the other's place aren't swapped.
- A family sees each wait's turn, what's in its way, and the rooms that it would give up as things stand. The turn counts everyone ahead, whether or not they could join.
- A wait ends when the child gets the place or is removed, their family is disabled, or the room begins, is canceled or gets another activity. It outlasts a move.
- The family gets one notice of a place, of each room given up for it, and of a cancellation or a new activity, even if that was their own doing. They get one of a move if someone else made it.

Mail
- Each place from a list brings the guardian one mail, at their account's address, normally within a minute. Rarely, it comes twice. None is sent if the child no longer has the place, or their family is disabled.
- Its subject is like "Mia has a place in Karts". In plain text, it gives the room's title, activity, host, day, start and end, any directions, any rooms given up for it, and a link to the room's page, where the place can be given back. It names the club's time zone.
- A mail describes the room as it is when it goes out. If that's paused or over, it says so, and has no directions.
- If a child gives up a place for another before its mail has gone, there's one mail, which names every room given up on the way.
