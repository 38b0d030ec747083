// README.md's example, press by press. Change the two together.
import test_tabs { BrowserTab, css, open_tab }
import server/scenarios { wait }
import ./main { play }
import ./helpers/accounts { join_by_form, sign_in_by_form }

with scenarios, test_tabs

// Each person first gives their screen time to catch up with the others.
fn click_all(tab: BrowserTab, labels: [Str]) {
  wait(15s)
  for label in labels { tab.click(label) }
}

test "from an empty club, two families share a room until one withdraws" {
  play(() => {
    admin = open_tab("/", browser: "admin")
    (ann, bo) = (open_tab("/", browser: "ann"), open_tab("/", browser: "bo"))
    join_by_form(ann, "Ann")
    join_by_form(bo, "Bo")
    expect ann.is_visible("You're on the doorstep")

    sign_in_by_form(admin, "admin", "a-password")
    click_all(admin, ["People", "Let ann@example.com in", "Let them in"])
    click_all(admin, ["Let bo@example.com in", "Let them in"])
    click_all(admin, ["Rooms", "Set up a room", "Build"])
    admin.type("Name", "Karts")
    admin.type("Starts", "2027-03-02T16:00")
    click_all(admin, ["Open for sign-ups", "Home"])

    for (tab, nickname) in [(ann, "Mia"), (bo, "Leo")] {
      click_all(tab, ["Add a child"])
      tab.type("Nickname", nickname)
      tab.click("Add")
    }

    click_all(ann, ["Approvals", "Build with Leo"])
    expect ann.is_visible("Waiting for them")
    wait(15s)
    expect bo.is_visible("May Leo and Mia build together?")
    bo.click("Approve Leo and Mia")

    click_all(ann, ["Rooms", "Sign Mia up for Karts"])
    click_all(bo, ["Rooms", "Sign Leo up for Karts"])
    expect bo.is_visible("2 of 6 places")

    click_all(ann, ["Approvals", "Build with Leo"])
    expect ann.has_text(css("dialog"), "That will pause Karts until one of them is taken out.")
    ann.click("Withdraw")
    wait(5s)
    expect admin.is_visible("Karts is paused.") and bo.texts(css(".stage")) == ["Paused"]

    admin.click("See why Karts is paused")
    expect admin.has_text(css(".pause"), "for building: Mia and Leo.")
    expect admin.texts(css(".roster button")) == ["Take out to resume", "Take out to resume"]
    click_all(admin, ["Take Leo out as the host", css("dialog button", text: "Take out")])
    expect not admin.is_visible("This room is paused.") and admin.texts(css(".roster b")) == ["Mia"]
    click_all(bo, ["Home"])
    expect bo.is_visible("Club admin took Leo out of Karts.")
  })
}
