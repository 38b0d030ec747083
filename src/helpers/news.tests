// What people are told: their notices, the page's warnings and their mail.
import test_tabs { BrowserTab, css }
import server/scenarios { Checkpoint, OutgoingCall, wait }
import ../notices
import ../state { RoomEvent }
import ./kids { Kid }

// What the child's family has been told about rooms, with each room's title. The oldest is first.
pub fn events_for(child: Kid) -> List<(RoomEvent, Text)> {
  child.guardian.send(Server.notices.mine()).reversed().map(it => (it.event, copy it.room_title))
}

// The words of every notice on a screen, in its order.
pub fn notices_on(tab: BrowserTab) -> List<Text> { tab.texts(css(".notice p")) }

pub fn notices_at_home(child: Kid) -> List<Text> { notices_on(child.guardian.open_tab("/")) }

pub fn warnings(tab: BrowserTab) -> List<Text> {
  tab.texts(css("[role=alert]")).filter(it => not it.is_blank())
}

pub fn is_told(tab: BrowserTab, words: Str) -> Bool { warnings(tab).any(it => it.contains(words)) }

// Each mail that has arrived, as in "ann: Mia has a place in Karts".
pub fn mailed(since: Checkpoint) -> List<Text> {
  since.outgoing_calls("MAIL").map(summary).sorted()
}

fn summary(sent: OutgoingCall) -> Text {
  "{sent.text.words().list()[1].cut('@').0}: {sent.header("subject")}"
}

pub fn mailed_in_a_minute(since: Checkpoint) -> List<Text> {
  wait(1m)
  mailed(since)
}

pub fn only_mail_to(name: Str, since: Checkpoint) -> Text {
  [sent] = since.outgoing_calls("MAIL {name}@example.com") else panic("not just one mail")
  sent.body.replace("\r\n", "\n")
}
