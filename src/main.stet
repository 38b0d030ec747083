// Starts the server, which embeds the built page. Its settings are HOST, PORT, HOSTS, DATA,
// STET_BEHIND_PROXY, ADMIN_EMAIL, ADMIN_PASSWORD and those in mail_settings.stet.

import cores
import settings
import system
import server/backend
import server/built_page
import server/compression
import server/config
import server/earlier_pages
import server/http
import server/members
import server/password_reset
import server/private_rows
import server/saved_state
import ../share/roles { Role }
import ./access
import ./admission
import ./agreement
import ./approvals
import ./children
import ./friend_notices
import ./hosting
import ./invitations
import ./mail_settings
import ./notices
import ./people
import ./place_mail
import ./privacy
import ./prospects
import ./routes
import ./state { database }
import ./waiting_lists

// Only these can look inside a private row. `is_agreed` tells no more than whether both families
// said yes, `send` and the rules return nothing, and the others read for just the people who may
// know.
claim never uses private_rows.read_as except [
  agreement.is_agreed,
  access.answers_for,
  access.approved_in_return,
  access.directions,
  access.own_notices,
  access.own_friend_notice,
  friend_notices.send,
  state.State.rules,
]

// Nor may a query ask whether just any pair is agreed. Each of these has to be given a room as it's
// saved, and answers about all of it, or for someone who may know more.
claim never uses agreement.is_agreed except [
  agreement.is_paused,
  agreement.further_activities,
  access.pair_in_room,
  access.pause_enders,
  admission.obstacle,
  admission.can_be_met,
  prospects.fit,
  state.State.rules,
]

// Other code could ask this about another family's child, and so find out whose yes is missing.
claim never uses admission.can_be_met except [state.State.add_to_change]

// Only these can make a private row. Other code could approve what no guardian had chosen, or find
// out what's in a row by comparing it with a guess.
claim never uses private_rows.Private.new except [
  approvals.say_yes,
  approvals.say_no,
  hosting.set_up,
  hosting.change,
  notices.tell,
  friend_notices.send,
]

// Other code could find out who has approved a child, by looking at which rows this wrote.
claim never uses friend_notices.send except [children.change]

// A query could use this to read directions as another family.
claim never uses access.directions_to_mail except [place_mail.send_all]

// Nothing but a place from a list brings such a mail.
claim never uses place_mail.add except [waiting_lists.give_place]

// A guardian who was sent back to wait couldn't withdraw the approvals that they had given.
claim before members.set_role(_, _, rank, _, _) { rank >= Role.guardian.rank }

// Someone who was let in in any other way could have another member's name.
claim never uses members.set_role except [people.give_role]

// An invitation that was sent in any other way would have no sender, and so outlast them.
claim never uses password_reset.invite except [invitations.Invitation.save]

// An account that was disabled in any other way would leave its children in their rooms.
claim never uses members.disable except [people.set_disabled]

fn main() {
  system.private_file_modes()  // so that this machine's other users can't read what it saves
  host = settings.host("HOST") else "127.0.0.1"
  port = settings.port("PORT") else 8080
  routes.config().validate(host)  // so that a bad setting stops it before it upgrades the data
  _ = mail_settings.club_zone()   // and so does a misspelled zone
  var page = built_page.load()
  with saved_state.Store = database.open(state.store_options) {
    // After a deploy, a returning visitor then downloads only what has changed in the scripts.
    earlier_pages.remember(edit page, database.upload_folder().path)
    people.add_first_admin()

    // Up to four cores serve requests. They share what's provided above, and each has its own
    // copy of anything that's created inside this call (stet doc SERVICE.cores).
    cores.each(config.core_count(port), _ => {
      http.serve(
        host,
        port,
        routes.config(),
        routes.identify,
        backend.error_response,
        store: database.upkeep(),
        router => {
          routes.add(edit router)

          router.public_page("GET /*", page)
          router.health("/healthz", () => true)
        },
        order: compression.Gzipped(),
      )
    })
  }
}
