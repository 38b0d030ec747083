// Each button with which Ann, in the sample club, agrees to what's on her screen. Add any new one
// here. consent.tests, late_yes.tests and quick_presses.tests then try it.
import test_tabs { BrowserTab }
import ../../share/activity { Activity }
import ./clubs { Club }

// `offers` is what the button says it will approve for Mia with Ava.
pub table Button | label: Str                                    | offers: [Activity] {
  question       | "Approve Mia and Ava"                         | [:build, :chat]
  switch         | "Chat with Ava"                               | [:chat]
  room           | "Approve"                                     | [:chat]
  notice         | "Dismiss the notice about Cy's Zed"           | []
  sign_up        | "Sign Mia up for Treasure hunt"               | []
  wait           | "Put Mia on the waiting list for Kart racing" | []
}

pub const approving_buttons: List<Button> = Button.all.filter(it => not it.offers.is_empty())

// The button that opens the dialog that this one is in, if any.
pub fn Button.opener(self) -> Text? {
  if self is :room { "Approve friends for Mia" } else { none }
}

// Returns a tab in which the button can be pressed.
pub fn Button.open(self, club: Club) -> BrowserTab {
  tab = club.mia.guardian.open_tab(match self {
    :question | :notice => "/"
    :switch => "/approvals"
    :room => "/rooms/{club.stories.id}"
    :sign_up | :wait => "/rooms"
  })

  @prepare(tab)
  tab
}

pub fn Button.prepare(self, tab: BrowserTab) {
  if @opener() is some(opener) { tab.click(opener) }
}
