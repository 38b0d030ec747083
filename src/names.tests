import server/scenarios
import ./children { kid }
import ./main { play }

with scenarios

test "an invisible character doesn't make a brother's nickname a new one" {
  play(() => {
    leo = kid("Bo", "Leo")
    expect leo.sibling("L\u{200B}eo") fails e
      and e.message == "You already have a child with that nickname."
  })
}

test "a nickname can't have a line break, a control character or a direction override" {
  play(() => {
    leo = kid("Bo", "Leo")
    for nickname in ["Le\no", "Leo\u{7}", "\u{202E}oeL"] {
      expect leo.sibling(nickname) fails e and e.message.contains("aren't allowed")
    }

    for nickname in ["Zoë", "ليلى", "Kit 👩\u{200D}🚀"] { _ = leo.sibling(nickname) }
  })
}
