// The question that a guardian is asked before a withdrawal pauses a room.
import locale
import widgets/dialog
import ../../share/activity { Activity }
import ../../src/children { ShownChild }
import ../../src/rooms { ShownRoom }

// Asks first if the withdrawal would pause any room.
pub fn accepts_pauses(
  rooms: [ShownRoom],
  child: ShownChild,
  friend: ShownChild,
  friend_name: Str,
  activity: Activity,
) -> Bool {
  at_stake = rooms.filter(room => {
    room.offer.activity == activity
      and room.stage != :paused
      and room.inside.count(it => it.id == child.id or it.id == friend.id) == 2
  })

  first = at_stake.first() else return true
  is_sibling = first.family.any(own => own.child.id == friend.id)
  titles = locale.list(at_stake.map(room => copy room.title))
  var detail: Text = "That will pause {titles} until one of them is taken out."
  if not is_sibling {
    detail.add(" {friend_name}'s family will see that your yes is missing.")
  }

  detail.add(" The host and the admins will see which pair it is.")
  @question = :open("Withdraw {activity.doing} with {friend_name}?", detail)
  await until @question is :closed(_)
  @question is :closed(true)
}

type Question = open(title: Text, detail: Text) | closed(is_confirmed: Bool)

var question = Question.closed(false)

// A question that a press asks itself is closed if its button goes, and anyone's change can take a
// friend's row out of the table. One that a task asks stays.
task ask {
  run while @question is :open(_, _)

  :open(title, detail) = @question else return
  is_confirmed =
    await dialog.confirm(title, detail: detail, accept: "Withdraw", is_destructive: true)
  @question = :closed(is_confirmed)
}
