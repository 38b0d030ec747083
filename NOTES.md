# Notes

## Open questions about the spec
- **Should an invitation still work once an admin raises its role past what its sender may give?** Here it does, as when Hana, a host, invites a guardian whom an admin then makes an admin. The role is that admin's gift, so it also stays if that admin is disabled. The invitation is still Hana's, and goes if she's disabled or demoted. The alternative is to make it the admin's.
- **Should "Approve" go through if it's pressed just after "No thanks" on the same question, before the screen has updated?** Here it's refused, like any yes from a screen that has missed a no, though both presses are the guardian's own. The alternative is to let a tab's yes override that same tab's no.

## Rules that must always hold
Approvals
- A room allows an activity only if both families have approved it for every pair inside.
- Nothing is approved until a guardian says so, and an approval is for one child, one friend and one activity.
- Guardians can change approvals only for their own children. Hosts and admins are no exception.
- A press approves only what the guardian was shown. If its question or its switch has changed since, the press is stopped once. So is a yes for a friend whose nickname or age group has changed since, and the new details are shown. That goes for a change that comes with the reply to their own save too. A no is never stopped.
- A yes never overrides a no that the family gave after it. It's refused whole if they've said no to any part of it since the screen that was pressed last updated, even if the answer was no before too. They're told why, and can then say yes afresh. A late no is saved over any yes.
- A guardian can always withdraw an approval, whatever that does to a room, and even if the friend has been removed. No change by anyone else stops it, or closes its question, and it withdraws just what that asked about.
- If a child whom a family has approved gets a new nickname or age group, that family has a notice until it dismisses one that showed it.

Rooms
- Joining never takes away a room's planned activity, even when two children are signed up at once.
- A room is paused while any pair inside lacks its planned activity. A paused room allows nothing, and nobody joins it.
- Only a child's guardian signs them up. Only that guardian, the room's host or an admin takes them out. A wait counts as the guardian's own sign-up and take-out.
- Only a host sets up a room, and only that host or an admin changes or cancels it.
- A room's planned activity doesn't change while anyone is signed up.
- A room never has more children than places. No child is in a room twice, or in two rooms at the same time.
- Only the passing of time ends a room, and nobody joins one that's over. It stays as it was, except that a child who is removed from the club leaves it.
- A disabled family has no child in a room that isn't over.
- Nobody who is disabled or made a guardian is left hosting a room that isn't over, even if they set one up at that moment.

Waiting lists
- No child is left waiting for a place that they could have, and nobody who asked later gets it ahead of them, even at the same moment.
- A child gets or gives up a place from a list only as their own guardian asked, and never takes away a room's planned activity.
- Nobody else starts, stops or reorders a wait, not even an admin. Its guardian can always stop it.
- Waiting holds no place, approves nobody, shows no directions, and doesn't affect what a room allows.
- A wait that has ended never comes back.

Mail
- Trouble with mail never delays, refuses or undoes a change in the club.
- An outage or a restart doesn't keep a guardian from hearing of their child's place.
- A mail about a child goes to their guardian alone, and names no other child. What a host typed as a title or directions is passed on, whatever it says.

Members
- Nobody is let in under another member's name, even when two hosts act at once.
- Nobody gets in by an invitation that its sender may no longer give. The exceptions are one from before senders were recorded, and the first open question.

Who sees what
- Visitors, and people who are waiting to be let in, see no child and no room.
- Everyone in the club sees each child's nickname, animal, age group and guardian's name, and each room's plan, who is in it and what it allows. That goes for a room of just two children too.
- Only the two families see what each of them has approved, apart from what follows from what a room allows. Neither can tell the other's "no" from "not answered yet".
- A room's host and the admins also see which pairs have paused it, but not which of a pair's two families withdrew.
- A room's directions, such as its link, go only to its host, the admins and the families inside, and not to those families while it's paused. That goes for a mail too, as things stand when it's sent.
- A guardian can't tell who was notified of their child's new details.
- Only a child's own family is shown that they're waiting. Everyone else, hosts and admins included, sees only how many are, and who is inside once they get a place.
- A notice of a place from a list never says whose action freed it.
- Only hosts and admins see email addresses.

## Other rules
- Anyone can create an account, and then waits until a host lets them in. Someone who is invited is let in already.
- Letting someone in, by any route, or inviting them is refused if another member has that name, whatever its capitals, spacing or invisible characters. Invited and disabled members count. Someone who is waiting doesn't, even once they're disabled.
- A host can correct a name as they let someone in. Creating an account never reveals that a name is taken.
- Members who already share a name keep it, and so do the admins whom the server's settings add. A pending invitation can always be sent again under its own name.
- Before someone is let in, with any role, or made an admin, the page asks, and gives their name, their email address and what they'll be able to do.
- Disabling someone, or lowering their role, withdraws each unaccepted invitation of theirs that they could no longer send, going by the role that it would now give. Enabling or promoting them brings none back, and people who have accepted stay.
- An invitation belongs to whoever sent it last, even if an admin then changes its role.
- The questions before disabling someone or making them a guardian say that their invitations will go. Making an admin a host asks nothing.
- Hosts and admins can have children in the club too.
- A family is one account, and a child belongs to the account that added them.
- Brothers and sisters need an approval too. Their guardian speaks for both sides, with one switch.
- A room's "Approve…" question doesn't update, so any no since it was opened counts against its yes.
- A guardian's own change to a switch doesn't stop their next press. Someone else's change stops counting once the guardian decides on something else, ten minutes or more after it was drawn.
- Only a child's guardian edits or removes them. Removing a child takes them out of every room, and erases the approvals that their own family gave for them or about them.
- A family has at most 12 children, and each has a different nickname.
- A new or changed nickname or guardian's name can't have a line break, a control character, or a direction override, embedding or isolate, and has to have something visible in it. A saved one stays usable until it's changed.
- A new or changed title is refused for those same characters. It needn't have anything visible. A saved one stays usable, and is shown as it is, until it's changed.
- Nicknames are compared without their capitals, invisible characters or repeated spaces. In any name, letters that only look alike are different.
- A room has 2 to 10 places, lasts 15 minutes to 4 hours, and starts in the future, within a year. A child can still join once it has begun, even straight from an overlapping room that's over.
- A host may move a room to any time within a year, and the families keep their places.
- A host can shorten a room that has begun, as long as its end is still to come. To stop it at once, they cancel it.
- Only a withdrawal of a room's planned activity pauses it. Withdrawing another just takes that off its further activities.
- A pause ends once every pair inside is agreed, whether someone was taken out or an approval was given again.
- A family that has left a room may still know its link. Changing that is up to the host.
- A sign-up is refused if the room's activity or time has changed since the guardian saw it.
- A host's taking a child out is refused if who's inside, or whether the room is paused, has changed since they saw it.
- Being taken out isn't a ban. The guardian can sign the child up again if the approvals allow it.
- A child who can't join a room that hasn't begun can be put on its waiting list. That's refused if its activity or time has changed since the guardian saw it. A child who can join by then is simply signed up, with no notice, even if the room has begun.
- A child waits for at most ten rooms. An eleventh is refused even if giving up another room would get them in at once.
- A guardian chooses whether a wait gives up the child's other rooms at that time, and that covers just the rooms that they were shown. The child leaves them only on getting the place, and only those that still overlap it. A clash with any other room, or with one that has begun, keeps the child waiting.
- That choice still stands if the child leaves such a room and rejoins it. Children who each wait for the other's place aren't swapped.
- Asking again replaces that choice, and keeps the turn. Stopping a wait loses the turn, and doesn't take out a child who has just got the place.
- Once the rest of a change is done, and in the same save, the oldest wait in the club that can be met is met, and so on until none can. Every rule for joining applies. A child who can't join yet keeps their turn, and holds up nobody.
- The family gets one notice of the place, and one for each room given up, even if it was their own action that freed it.
- The guardian also gets one mail for each place from a list, at their account's address, normally within a minute. Rarely, it comes twice. No other notice brings a mail, and nor does a place that was given before there were such mails.
- Its subject is like "Mia has a place in Karts". In plain text, it gives the room's title, activity, host, day, start and end, any directions, any rooms given up for it, and a link to the room's page, where the place can be given back. Times are in the club's time zone, which it names.
- A mail is tried until it goes out, and describes the room as it is then. If that's paused or over, it says so, and has no directions. None is sent if the child no longer has the place, or their family is disabled.
- If a child gives up a place for another before its mail has gone, there's one mail, which names every room given up on the way.
- A server with no way to send mail keeps these mails until it has one.
- A wait ends when the child gets the place or is removed, their family is disabled, or the room begins. It also ends when the room is canceled or its activity changes, and then the family gets a notice, even if they made that change.
- When someone else moves a room, its waits stay, and those families get a notice too.
- A family sees each wait's turn, what's in its way, and the rooms that it would give up as things stand. The turn counts everyone ahead, whether or not they could join.
- The list of past rooms has the latest 30.
- A family gets a notice when someone else takes their child out of a room, or the room is moved or canceled.
- When a child's nickname or age group changes, each other family with any yes standing for them gets one notice, with the guardian's name and the old and new details. A new animal sends none. Approvals and places stay.
- Until that notice is dismissed, it keeps the old details and shows the latest, even if the yes is withdrawn, or the child is changed back or removed. Dismissing it is refused if it has changed since it was seen.
- A room that's over can't be changed, and shows only its plan and who was signed up. Its host and the admins can still read its directions, on its form.
- Only an admin disables an account. That family's children are taken out of the rooms that aren't over, and are hidden until it's enabled again, except in past rooms and from a guardian who still has an approval to withdraw.
- Disabling someone, or making them a guardian, cancels all their rooms that aren't over, for good. Families are told of the cancellation, and not of a take-out as well. An admin who becomes a host keeps their rooms.
- The admin is first told how many rooms that will cancel, and is never refused because the number has changed.
- A room that an earlier release left without a host stays until an admin cancels it.
- Where two children in a room or a list have the same nickname, each is named with their guardian.
