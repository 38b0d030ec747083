// Four families and a host take random steps, and what they're shown is compared with a plain model
// that shares no code with the server.
import server/scenarios { TestClient }
import ./hosting { Details }
import ./main { play }
import ./helpers/accounts { new_host }
import ./helpers/friendships { agree, approve, withdraw }
import ./helpers/kids { Kid, kid }
import ./helpers/playrooms { Planned, castle, leave_room, open_room, sign_up, taking_out }

type Who = Int where 0 <= it <= 3
type Step = answer(Who, Who, Activity, Bool) | join(Who) | leave(Who) | take_out(Who)

// The room is for building, and has three places. Everything is approved unless it's in `refused`.
data Model { refused: List<(Int, Int, Activity)> = [], inside: List<Int> = [] }

fn Model.allows(self, group: [Int], activity: Activity) -> Bool {
  not @refused.any(((child, friend, what)) => {
    what == activity and group.has(child) and group.has(friend)
  })
}

fn Model.can_join(self, child: Int) -> Bool {
  not @inside.has(child) and @inside.size < 3 and @allows(@inside + [child], :build)
}

fn take_step(edit model: Model, step: Step, host: TestClient, room: Planned, kids: [Kid]) {
  match step {
    :answer(child, friend, _, _) if child == friend => {}
    :answer(child, friend, activity, true) => {
      approve(kids[child], kids[friend], [activity])
      model.refused.retain(it => it != (child, friend, activity))
    }
    :answer(child, friend, activity, false) => {
      withdraw(kids[child], kids[friend], [activity])
      model.refused.push((child, friend, activity))
    }
    :join(child) => {
      sign_up(kids[child], room) catch _ {}
      if model.can_join(child) { model.inside.push(child) }
    }
    :leave(child) => {
      leave_room(kids[child], room)
      model.inside.retain(it => it != child)
    }
    :take_out(child) => {
      is_paused = not model.allows(model.inside, :build)
      host.send(taking_out(kids[child], room, model.inside.map(it => copy kids[it]), is_paused))
      model.inside.retain(it => it != child)
    }
  }
}

fn compare(model: Model, room: Planned, kids: [Kid]) {
  is_paused = not model.allows(model.inside, :build)
  further =
    [Activity.play, Activity.chat].filter(it => not is_paused and model.allows(model.inside, it))
  for child in 0..kids.size {
    seen = kids[child].guardian.send(Server.rooms.one(room.id))
    expect seen.room.inside.map(it => copy it.id) == model.inside.map(it => copy kids[it].id)
    expect (seen.room.stage is :paused) == is_paused and seen.room.further == further
    expect (seen.directions is not none) == (model.inside.has(child) and not is_paused)
    fit = seen.room.family[0].fit
    expect (fit is :can_join(_)) == model.can_join(child)
    if fit is :can_join(would_end) {
      expect would_end == further.filter(it => not model.allows(model.inside + [child], it))
    }
  }
}

test "a room shows what a plain model says, after any steps" (steps: [Step; 12]) with scenarios {
  set_time_limit(5m)
  play(() => {
    hana = new_host()
    room = open_room(hana, Details { ..castle(), places: 3 })
    kids = [kid("Ann", "Mia"), kid("Bo", "Leo"), kid("Cy", "Zoe"), kid("Di", "Ava")]
    agree(kids, Activity.all)
    var model = Model {}
    for first in [0, 1] { take_step(edit model, :join(first), hana, room, kids) }
    for step in steps {
      take_step(edit model, step, hana, room, kids)
      compare(model, room, kids)
    }
  })
}
