// The rules about waiting lists, which `State.rules` applies to every save.
import ./state { State, Wait }

// A wait keeps its number, and a new one goes behind every other.
pub fn keeps_its_turn(before: State, after: State, old_wait: Wait?, new_wait: Wait?) -> Bool {
  wait = new_wait else return true
  was = old_wait else return before.last_wait_number < wait.number <= after.last_wait_number
  wait.number == was.number
}
