import time
import tzdata
import ./helpers/playrooms { in_march }

fn karts() -> Place {
  Place {
    nickname: "Mia",
    room_id: "r1",
    title: "Karts",
    activity: :build,
    host: "Hana",
    starts: in_march(2, "16:00"),
    ends: in_march(2, "17:00"),
    way_in: :directions("Server 12, password drawbridge"),
    gave_up: [],
  }
}

fn letter(place: Place) -> smtp.Mail {
  letterhead = Letterhead {
    sender: smtp.Address.parse("app@example.com") else never,
    site_url: "https://app.example",
    clocks: tzdata.load("UTC") else never,
  }

  write(letterhead, smtp.Address.parse("ann@example.com") else never, place)
}

test "a mail has all that it takes to get in" {
  written = letter(Place { ..karts(), gave_up: ["Castle", "Songs"] })
  expect written.subject == "Mia has a place in Karts" and written.html is none
  expect written.text == """
    Mia has a place in Karts, from its waiting list.

    Activity: building
    Host: Hana
    Day: Tuesday 2 March 2027
    Time: 16:00 to 17:00 UTC

    Directions:
    Server 12, password drawbridge

    Mia gave up Castle and Songs for it, as you chose.

    If you don't want the place, you can give it back on the room's page:
    https://app.example/rooms/r1

    """
}

test "a mail has no heading for what isn't there" {
  expect letter(Place { ..karts(), way_in: :directions(each("", " \n")) }).text == """
    Mia has a place in Karts, from its waiting list.

    Activity: building
    Host: Hana
    Day: Tuesday 2 March 2027
    Time: 16:00 to 17:00 UTC

    If you don't want the place, you can give it back on the room's page:
    https://app.example/rooms/r1

    """
}

test "a late mail says that its room is paused or over" {
  paused = letter(Place { ..karts(), way_in: :paused }).text
  expect paused.contains("The room is paused") and paused.contains("give it back")
  over = letter(Place { ..karts(), way_in: :over }).text
  expect over.contains("the room is now over") and not over.contains("give it back")
}

fn hours_in(zone_name: Str, starts: Str, length: Duration) -> Text {
  moment = time.parse(starts) else never
  hours(tzdata.load(zone_name) else never, moment, moment + length)
}

test "the hours are clear past midnight, and while the clocks change" {
  expect hours_in("Europe/Oslo", "2027-03-02T22:30:00Z", 1h)
    == "23:30 to 00:30 Europe/Oslo, ending on Wednesday 3 March"
  expect hours_in("Europe/Oslo", "2027-03-02T23:30:00Z", 1h) == "00:30 to 01:30 Europe/Oslo"
  expect hours_in("Europe/Oslo", "2027-10-31T00:30:00Z", 1h)
    == "02:30 CEST to 02:30 CET Europe/Oslo"
}

test "a title can't add a header" {
  expect letter(Place { ..karts(), title: "Karts\r\nBcc: bo@example.com" }).subject
    == "Mia has a place in Karts  Bcc: bo@example.com"
}

test "a mail can be sent whatever was typed" (nickname: Text, title: Text, host: Text, note: Text) {
  letter(Place { ..karts(), nickname, title, host, way_in: :directions(note) }).validate()
}
