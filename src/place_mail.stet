// Mails a guardian when their child gets a place from a waiting list. The save that gives the place
// only adds a job, so no change waits for the relay. Each try reads the club as it is then.
import error
import json { Json }
import logging
import smtp
import server/jobs
import server/mail
import server/saved_state { Tx }
import ./access
import ./account
import ./agreement
import ./mail_settings { Mailer }
import ./place_letter { Letterhead, Place, WayIn }
import ./state { Room, State, WaitKey, database }

// `gave_up` has rooms' titles by their ids, since they may be canceled before the mail goes out.
data Unsent { child_id: Text, room_id: Text, gave_up: Map<Text, Text> }
Unsent is Json { is_saved = true }

data Outbox {}

Outbox is jobs.Queue {
  name = "place_mail"
  Value = Unsent
}

// A place that's given up before its mail has gone brings none. So this one also names what was
// given up for that, or the family would still count on it.
pub fn add(edit tx: Tx, key: WaitKey, given_up: [(Text, Room)]) {
  (child_id, room_id) = key
  var gave_up = Map<Text, Text>()
  for (id, room) in given_up {
    for earlier_id, title in still_to_name(tx, (child_id, id)) { gave_up[earlier_id] = title }
    gave_up[id] = room.plan.title
  }

  Outbox {}.remove_for(edit tx, owner(key))  // The child may have had this place before.
  Outbox {}.add(edit tx, owner(key), Unsent { child_id, room_id, gave_up })
}

fn owner(key: WaitKey) -> Text { "{key.0} {key.1}" }

fn still_to_name(tx: Tx, key: WaitKey) -> Map<Text, Text> {
  // After a rollback there can be a job that this build can't read, which mustn't refuse a change.
  job = Outbox {}.first_for(tx, owner(key)) catch _ { return Map() }
  job?.value.gave_up else Map()
}

// Sends the mails until the server stops. Without the settings, they stay in the outbox.
pub fn send_all() {
  (mailer, letterhead) = read_settings() catch e {
    logging.warn("nobody is mailed about a place until mail can be sent: {e}")
    return
  }

  // A room may be about to begin, or a year away. So the tries stay close together, and never stop.
  Outbox {}.run_calls(
    database,
    :one_peer,
    job => send(mailer.relay, letterhead, job.value),
    options: jobs.Options { waits: jobs.doubling(1s, 1m), give_up: :not_ever },
  )
}

fn read_settings() -> (Mailer, Letterhead) {
  (mailer, site_url) = (mail_settings.mailer(), mail_settings.site_url())
  letterhead = Letterhead { sender: mailer.sender, site_url, clocks: mail_settings.club_zone() }
  (mailer, letterhead)
}

// If this fails, it's called again later.
fn send(relay: mail.Relay, letterhead: Letterhead, unsent: Unsent) {
  (guardian_id, place) = to_tell(database.state(), Clock.now(), unsent) else return
  email = database.members().get(guardian_id)?.name else panic("a guardian has an account")
  address = smtp.Address.parse_international(email)
    else fail jobs.give_up(error.other("a guardian's address can't be mailed"))

  // There's no key, since a later try may say something else. The last check is for a slow relay.
  message = place_letter.write(letterhead, address, place)
  jobs.require_sent(mail.try_send_smtp_if(relay, "", message, () => {
    to_tell(database.state(), Clock.now(), unsent) == (guardian_id, place)
  }))
}

// The guardian's id, and what they're to be told. It's none if the place has gone.
fn to_tell(db: State, now: Moment, unsent: Unsent) -> (Text, Place)? {
  Unsent { child_id, room_id, gave_up } = unsent
  (child, room) = (try db.children.get(child_id), try db.rooms.get(room_id))
  if db.has_left(child) or not is_inside(db, child_id, room_id) { return none }
  way_in: WayIn = if room.is_over(now) {
    :over
  } else if agreement.is_paused(db, room) {
    :paused
  } else {
    :directions(access.directions_to_mail(db, child, room_id) else "")
  }

  place = Place {
    nickname: child.nickname,
    room_id,
    title: room.plan.title,
    activity: room.plan.activity,
    host: account.name_of(db, room.host_id),
    starts: room.plan.starts,
    ends: room.plan.ends(),
    way_in,
    gave_up: gave_up.filter((id, _) => not is_inside(db, child_id, id)).values(),
  }

  (child.guardian_id, place)
}

fn is_inside(db: State, child_id: Str, room_id: Str) -> Bool {
  db.rooms.get(room_id) is some(room) and room.children.has(child_id)
}
