# Reviews

Each review describes the commit that it names. These have since been fixed: the first review's bugs 1 and 2 and its question 2, and the second's bug 1 and its question 2. The rest still stand.

## 2027-01-09, of commit 5116ccd

The names are those of the ticket's cases. No bug was found in what the server saves or mails. The four below are in what people are shown, and the first can give an approval that nobody meant to.

**What was tried**
- The built server, with a local relay: strangers, two sign-ups at once, invitations that meet roles and disabling, and a kill during an outage followed by a start with no mail settings.
- Mail: eight time zones, with midnight and the clocks changing, odd titles, directions and site addresses, and nine ways for a relay to refuse or hang on one family's mail. Another family's was held up by 46 s at worst.
- The page, in Chromium and in scenes: rows that move under the pointer, slow and lost connections, questions left open, editing a room in the repeated autumn hour, a room's link while signed out, and random presses. With 300 children and 150 rooms, each screen opened within a second.
- Not tried: a full disk or memory, a clock that's set back, and a relay with TLS or a login.

### Bugs, worst first

**1. Just after a guardian's own save, a press can approve what they hadn't seen, or undo a withdrawal.** This was seen in Chromium on the built server, with each request taking 300 ms to arrive, and the first case with 100 ms too. In a scene, `tab.set_network(:late_request(300ms))` before the first press shows the first two.

| Ann is looking at | She presses | While that's being saved | She then presses | What's saved |
|-|-|-|-|-|
| Approvals, with all three on for Mia and Leo | Play, to withdraw it | Her partner withdraws Chat on another device | Chat, to withdraw it | Chat is **approved again** |
| Home, with "May Mia and Ava build together?" and a question about Leo | "No thanks" for Leo | Di also says yes to chat | "Approve" for Ava | Build **and chat** are approved |
| The same, with "Ava is aged 7 to 9" | "No thanks" for Leo | Di changes Ava's age to 13 and up | "Approve" for Ava | A yes for **a child of 13 and up** |

- Right: each second press is stopped once. NOTES.md says so of a question or a switch that has changed, and of a friend whose age group has. Without the first press, the first two are stopped.
- Seen: the screen changed as her own save ended, 150 ms before the second press. That was saved, with no warning.

**2. "Open the link" leads to the wrong address if ordinary punctuation follows the link.** Hana gives a room one of these directions, and opens its page.

| Directions | The button leads to |
|-|-|
| `Join at https://play.example/r/7! Bring snacks` | `https://play.example/r/7!` |
| `https://play.example/r/7; password x` | `https://play.example/r/7;` |
| `Use the server (see https://play.example/r/7).` | `https://play.example/r/7)` |

- Right: `https://play.example/r/7`, as it is before a period. This button is how a family gets into the session.
- Seen: the addresses above. Words after a non-breaking space become part of the address too.

**3. Two children with one nickname can't be told apart in the ring, or when a move is refused.** Bo and Cy each have a Leo, with the default animal, and both are in a room with Mia. Mia may chat with just Bo's. Cy's is also in Songs the next day.
- Right: "Where two children in a room or a list have the same nickname, each is named with their guardian" (NOTES.md).
- Seen: on the room's Chat tab, Ann's ring has two foxes that are both labeled "Leo", and a red line to one of them. When Hana moves the room to the time of Songs, she's told "Leo is in Songs at that time."

**4. A guardian is told that their child is signed up for a room that the child isn't in.** Karts starts at 16:00, Songs at 16:15 and Castle at 15:30, each for an hour. Mia is in Karts, and waits for Songs, which is full, giving up Karts. Ann takes her out of Karts and signs her up for Castle. A place in Songs comes free, but Castle keeps Mia waiting. On Karts, Ann presses "Join waiting list" and "Wait, and give it up".
- Right: Mia ends up in Songs, as NOTES.md's rules say, so the page mustn't say that she has Karts.
- Seen: "Mia is signed up for Karts.", while Karts is empty and Mia is in Songs.

### For the owner to decide
Each of these was seen, and NOTES.md or README.md allows it.
1. **Any family can read an empty room's directions.** A family that nobody had approved signed up, read the password and left. The host got no notice, so has no reason to change it.
2. **A yes that's slow to arrive beats a later no.** Ann presses "Approve" while offline. Three seconds later, her partner says no to the same child on another device. Ten seconds after that she's back online, and the yes is saved over the no.
3. **One guardian can use up the club's mail.** Moving a child back and forth between two overlapping rooms, by waits that give up the other, made 1,000 mails and 2,000 notices in 14 s. A relay's daily limit would then hold up everyone's places, codes and resets.
4. **A family can lose a room, and get no mail.** In an outage, Mia gave up Castle for Karts, which was then canceled. Only the app's notices say that she has neither. This is the first open question in NOTES.md.
5. **A mail that goes out during a pause has no directions, and none follows when the pause ends.** That family can't get in without opening the app, which is what the ticket asked for.
6. **A mail can name another child,** as in "Kit has a place in Leo's birthday", though the ticket says that it mustn't. The title is the host's.
7. **A wait follows its room to any time.** Hana moved a room from 16:00 to 02:00 and added a place in one save. Mia was signed up at once, for a time that Ann had never seen.

## 2027-01-09, a second review, of commit 249b807

This one looked where the first didn't. The code is the same, so the bugs above still stand. Again, no bug was found in what the server saves or mails. The four below are in the page.

**What was tried**
- A relay with TLS and a login: a wrong or missing login, an untrusted certificate, and no STARTTLS. Each mail went out within a minute of the cure. Also 15 odd addresses, of which every one that could join got its mail.
- Full memory on the built server, and in scenes a full disk and a clock that's set back.
- Clubs saved by three earlier releases, and going back one release.
- Admins who disable or demote each other at once, an invited person who creates an account, and an ADMIN_EMAIL that's already a member's.
- The page: a phone's screen and taps, right-to-left and long names, the table's search, filters and pages, two people editing a room, the skipped spring hour, and a nine-minute outage.
- 300 rooms, with 99 families asking for Home every two seconds. A withdrawal showed on the host's screen within 0.4 s.
- Not tried: `stet deploy docker` and backups, and the verifying part of `stet release --verify`, whose tools aren't installed. Nor a screen reader, or any browser but Chromium.

### Bugs, worst first

**1. Another family's change can stop a withdrawal.** Mia and Leo are in Karts, and have both yeses for building alone. On Approvals, Ann presses Build for Leo, and is asked "Withdraw building with Leo?". One of these happens while she reads that. The first two were seen in Chromium on the built server, and the third in a scene, with other names.

| Ann's table | What happens |
|-|-|
| Is filtered by the status "Agreed" | Bo says yes to chat |
| Has no filter, and Leo is the last of its first 25 rows | Some other family adds a child called Ben |
| Is searched for "Leo" | Bo renames Leo to Rex |

- Right: the question stays, and "Withdraw" pauses Karts. NOTES.md says "A no is never stopped".
- Seen: the question and Leo's row both vanish, with the message "This page changed before you could answer". The yes stands, and Karts goes on until Ann finds him and starts again. In the third case, nothing on that screen says what he's now called.

**2. With right-to-left nicknames, a pause names the wrong pairs.** Mia, Layla, Omar and Zoe join Karts in that order, and the middle two have their nicknames in Arabic, as `ليلى` and `عمر`. Mia's family withdraws building with Layla, and Omar's with Zoe. Hana opens the room in Chromium.
- Right: the alert pairs Mia with Layla, and Omar with Zoe. She goes by it to "take out one child of each such pair".
- Seen: the two Arabic names change places on the screen, so it reads as "Mia and Omar ;Layla and Zoe". Both of those pairs are agreed. The page's text is in the right order, so only a picture shows this.
- Likewise, "Wait for Karts?" draws a clashing room that has an Arabic title as "12:00 ,TITLE PM to 1:00 PM".

**3. Searching Approvals for a name can list children who have nothing to do with it.** The ticket's five families have every yes. Ann searches for "Ed".
- Right: just Kit, who is Ed's child.
- Seen: Ava, Kit, Leo and Zoe. In another club, a search for the nickname "Wai" also listed Leo, though those letters were nowhere in his row.

**4. The page changes a password that has two spaces in a row.** Hana's directions are `Password: red  dragon`, with two spaces before "dragon".
- Right: the directions as she typed them, as the mail has them.
- Seen: the room's page shows them with one space, and selecting them to copy gives one too.

### For the owner to decide
Each of these was seen, and NOTES.md or README.md allows it or doesn't say.
1. **One press gives a disabled admin everything back.** Their row says only "Disabled", with no role, and "Enable" asks nothing. Letting someone in and making an admin both ask first.
2. **An admin who is disabled can come back by an invitation of their own.** Omar invited another address as an admin, and was then disabled. Its link still worked. Only that row under People gives it away.
3. **A host who isn't looking at the app never hears of a pause.** A withdrawal during a session brought Hana no mail and no notice, and her tab's title didn't change. Once the room was over, nothing showed that it had been paused. Yet README.md relies on her to stop the session.
4. **"Review approvals" can show that there's nothing to withdraw, when there is.** Ann has approved Leo for Max alone, and he becomes Rex, 13 and up. The notice doesn't name Max, and its button opens Mia's tab, where Rex is "Not approved" three times.
5. **A full room hides that the family's own yes is missing.** Mia is first on the list, but Ann hasn't approved Zoe. Ann is told only "The room is full", before and after the place goes to Ava.
6. **A guardian can fill the server, and not just a host.** Moving a child between two rooms by waits filled 64 MB with notices in under a minute. The server's limit on one caller stopped that at about 40 MB, so 128 MB wasn't filled in one go. Once it was full, withdrawals still worked, but a guardian couldn't take their child out of a room if someone was waiting for the place. With the disk full in a scene, a withdrawal was refused too.
7. **A disabled host's password can still be handed out.** A room that an earlier release left without a host gave Mia a place, and mailed its directions. And when the clock was set back into a disabled host's past room, its page showed the directions again, with a disabled family's child inside.
8. **A notice doesn't say which room it's about, if several have one title.** With Karts every week, "Hana canceled Karts" and "Hana changed the time of Karts" have no date and no link.
