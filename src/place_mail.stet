// Mails a guardian when their child gets a place from a waiting list. The save that gives the place
// only adds a job, so no change waits for the relay. Each try reads the club as it is then.
import error
import json { Json }
import logging
import smtp
import server/jobs
import server/mail
import server/private_rows
import server/saved_state { Tx }
import ./access
import ./account
import ./agreement
import ./mail_settings { Mailer }
import ./place_letter { Letterhead, Place, WayIn }
import ./state { Room, State, WaitKey, database }

// `gave_up` has rooms' titles by their ids, since they may be canceled before the mail goes out.
data Unsent { child_id: Text, room_id: Text, gave_up: Map<Text, Text> }
Unsent is Json { is_saved = true }

data Outbox {}

Outbox is jobs.Queue {
  name = "place_mail"
  Value = Unsent
}

// A place that's given up before its mail has gone brings none. So this one also names what was
// given up for that, or the family would still count on it.
pub fn add(edit tx: Tx, key: WaitKey, given_up: [(Text, Room)]) {
  claim succeeds

  (child_id, room_id) = key
  var gave_up = Map<Text, Text>()
  for (id, room) in given_up {
    for earlier_id, title in still_to_name(tx, (child_id, id)) { gave_up[earlier_id] = title }
    gave_up[id] = room.plan.title
  }

  Outbox {}.remove_for(edit tx, owner(key))  // The child may have had this place before.
  Outbox {}.add(edit tx, owner(key), Unsent { child_id, room_id, gave_up })
}

fn owner(key: WaitKey) -> Text { "{key.0} {key.1}" }

fn still_to_name(tx: Tx, key: WaitKey) -> Map<Text, Text> {
  // After a rollback there can be a job that this build can't read, which mustn't refuse a change.
  job = Outbox {}.first_for(tx, owner(key)) catch _ { return Map() }
  job?.value.gave_up else Map()
}

// Sends the mails until the server stops. Without the settings, they stay in the outbox.
pub fn send_all() {
  (mailer, letterhead) = read_settings() catch e {
    logging.warn("nobody is mailed about a place until mail can be sent: {e}")
    return
  }

  // A room may be about to begin, or a year away. So the tries stay close together, and never stop.
  Outbox {}.run_calls(
    database,
    :one_peer,
    job => send(mailer.relay, letterhead, job.value),
    options: jobs.Options { waits: jobs.doubling(1s, 1m), give_up: :not_ever },
  )
}

fn read_settings() -> (Mailer, Letterhead) {
  (mailer, site_url) = (mail_settings.mailer(), mail_settings.site_url())
  letterhead = Letterhead { sender: mailer.sender, site_url, clocks: mail_settings.club_zone() }
  (mailer, letterhead)
}

// If this fails, it's called again later.
fn send(relay: mail.Relay, letterhead: Letterhead, unsent: Unsent) {
  claim before mail.try_send_smtp_if(_, _, sent, _, _, _) {
    last to_tell(_, _, asked) returned some((to, _))
      and asked == unsent
      and last address_of(whose) returned address
      and whose == to
      and sent.to.size == 1
      and sent.to[0].address == address
      and sent.cc.is_empty()
      and sent.bcc.is_empty()
  }

  // A job is done only once the relay has its mail, or there's nothing left to tell.
  claim if succeeds {
    to_tell returned none or mail.try_send_smtp_if returned :done(_)
  }

  (guardian_id, place) = to_tell(database.state(), Clock.now(), unsent) else return

  // There's no key, since a later try may say something else. The last check is for a slow relay.
  message = place_letter.write(letterhead, address_of(guardian_id), place)
  jobs.require_sent(mail.try_send_smtp_if(relay, "", message, () => {
    to_tell(database.state(), Clock.now(), unsent) == (guardian_id, place)
  }))
}

fn address_of(guardian_id: Str) -> smtp.Address {
  email = database.members().get(guardian_id)?.name else panic("a guardian has an account")
  smtp.Address.parse_international(email)
    else fail jobs.give_up(error.other("a guardian's address can't be mailed"))
}

// The guardian's id, and what they're to be told. It's none if the place has gone.
fn to_tell(db: State, now: Moment, unsent: Unsent) -> (Text, Place)? {
  spec found = (db.children.row(unsent.child_id), db.rooms.row(unsent.room_id))

  // Nothing else keeps a family from hearing, not even a pause or the room's end.
  claim (result is not none)
    == (found is (some(placed), some(held))
      and held.children.has(unsent.child_id)
      and db.former_families.row(placed.guardian_id) is none)

  claim if result is some((to, told)) and found is (some(placed), some(held)) {
    to == placed.guardian_id
      and told.nickname == placed.nickname
      and told.room_id == unsent.room_id
      and told.title == held.plan.title
      and told.activity == held.plan.activity
      and told.host == (db.names.row(held.host_id) else "")
      and told.starts == held.plan.starts
      and told.ends == held.plan.ends()
  }

  // No mail tells how to get into a room with someone whom either family hasn't approved.
  claim if result is some((_, told)) and found is (_, some(held)) {
    (told.way_in is :directions(_))
      == (now < held.plan.ends() and agreement.allows(db, held.children, held.plan.activity))
  }

  claim if result is some((_, told))
      and told.way_in is :directions(note)
      and db.directions.row(unsent.room_id) is some(stored) {
    note == (stored.read(private_rows.read_as(unsent.room_id)) else "")
  }

  Unsent { child_id, room_id, gave_up } = unsent
  (child, room) = (try db.children.get(child_id), try db.rooms.get(room_id))
  if db.is_family_disabled(child) or not is_inside(db, child_id, room_id) { return none }
  way_in: WayIn = if room.is_over(now) {
    :over
  } else if agreement.is_paused(db, room) {
    :paused
  } else {
    :directions(access.directions_to_mail(db, child, room_id) else "")
  }

  place = Place {
    nickname: child.nickname,
    room_id,
    title: room.plan.title,
    activity: room.plan.activity,
    host: account.name_of(db, room.host_id),
    starts: room.plan.starts,
    ends: room.plan.ends(),
    way_in,
    gave_up: gave_up.filter((id, _) => not is_inside(db, child_id, id)).values(),
  }

  (child.guardian_id, place)
}

fn is_inside(db: State, child_id: Str, room_id: Str) -> Bool {
  db.rooms.get(room_id) is some(room) and room.children.has(child_id)
}
