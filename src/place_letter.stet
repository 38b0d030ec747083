// The words of the mail about a place from a waiting list.
import smtp
import zone { Zone }
import ../share/activity { Activity }
import ../share/names { plain }

// All that the mail may tell. It has nothing about the room's other children. `gave_up` has rooms'
// titles.
pub data Place {
  nickname: Text,
  room_id: Text,
  title: Text,
  activity: Activity,
  host: Text,
  starts: Moment,
  ends: Moment,
  way_in: WayIn,
  gave_up: List<Text>,
}

// A mail that's late can find its room paused or over, and then its page has no directions either.
pub type WayIn = directions(Text) | paused | over

// What every mail from this server has in common.
pub data Letterhead { sender: smtp.Address, site_url: Href, clocks: Zone }

pub fn write(letterhead: Letterhead, to: smtp.Address, place: Place) -> smtp.Mail {
  smtp.Mail {
    sender: smtp.Mailbox { name: "", address: letterhead.sender },
    to: [smtp.Mailbox { name: "", address: to }],
    subject: headline(place),
    text: body(letterhead, place),
  }
}

// An old title can have a control character, and a mail with one in its subject can't be sent.
fn headline(place: Place) -> Text { plain("{place.nickname} has a place in {place.title}") }

fn body(letterhead: Letterhead, place: Place) -> Text {
  var paragraphs: List<Text> = [
    "{headline(place)}, from its waiting list.",
    """
      Activity: {place.activity.doing}
      Host: {plain(place.host)}
      Day: {letterhead.clocks.format("%A %-d %B %Y", place.starts)}
      Time: {hours(letterhead.clocks, place.starts, place.ends)}
      """,
  ]

  match place.way_in {
    :directions(note) => if not note.is_blank() { paragraphs.push("Directions:\n{note}") }
    :paused =>
      paragraphs.push("The room is paused for now. Its page has any directions once it goes on.")
    :over => paragraphs.push("This mail was held up, and the room is now over.")
  }

  if not place.gave_up.is_empty() {
    paragraphs.push(
      plain("{place.nickname} gave up {place.gave_up.join(" and ")} for it, as you chose.")
    )
  }

  link: Href = "{letterhead.site_url}/rooms/{place.room_id}"
  paragraphs.push(
    if place.way_in is :over {
      "The room's page:\n{link}"
    } else {
      "If you don't want the place, you can give it back on the room's page:\n{link}"
    }
  )

  paragraphs.join("\n\n") + "\n"
}

// As in "17:00 to 18:00 Europe/Oslo". A room can run past midnight, or while the clocks change.
fn hours(clocks: Zone, starts: Moment, ends: Moment) -> Text {
  is_steady = clocks.offset_at(starts).seconds == clocks.offset_at(ends).seconds
  clock: Str = if is_steady { "%H:%M" } else { "%H:%M %Z" }
  name = clocks.name() else panic("the club's time zone is looked up by its name")
  span: Text = "{clocks.format(clock, starts)} to {clocks.format(clock, ends)} {name}"
  if clocks.to_local(starts).date == clocks.to_local(ends).date { return span }
  "{span}, ending on {clocks.format("%A %-d %B", ends)}"
}
