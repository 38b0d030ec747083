// Stops a guardian's press once if someone else has changed what its button agrees to. It's for a
// button that agrees to something at one press, on a screen where other saves may be on their way.
// `calls.deciding_on` won't do there, since it takes all that comes with the reply to a save for
// the person's own change.
import calls { CallError, Seen }

const changed_code = "changed_elsewhere"

const changed_message =
  "That wasn't saved, because this has changed since you opened it. Please check it and try again."

const double_press = 500ms

// A change stops counting once they decide on something else this long after it was drawn, so a
// list that has been open all day doesn't stop them at each row.
const old_news = 10m
var last_decided = Moment.epoch()

// What has become of the button since the guardian was last up to date. `change_excused` means that
// they've been told of a change that's still to be drawn.
type Status = unchanged | changed(at: Moment) | change_excused

pub helper guarding<T: Owned + Copy + Equal>(shown: T) {
  // What the guardian is taken to know.
  var known = shown
  var status = Status.unchanged
  var stopped_at: Moment? = none

  // This also notices a change that's then undone.
  task watch {
    restart on shown

    match @status {
      :change_excused => catch_up(shown)
      :unchanged if shown == @known => {}
      else => @status = :changed(Clock.now())
    }
  }

  fn catch_up(take latest: T) {
    @known = latest
    @status = :unchanged
  }

  fn should_stop(now: Moment) -> Bool {
    if @stopped_at is some(at) and at <= now < at + double_press { return true }
    if @status is :changed(at) { @last_decided < at + old_news } else { shown != @known }
  }

  // Runs `save` with what's shown, unless the press is stopped.
  pub fn send(save: fn(Seen<T>) fails CallError) {
    now = Clock.now()
    is_stopped = should_stop(now)
    catch_up(shown)
    if is_stopped {
      @stopped_at = now
      fail calls.invalid(changed_message).with_code(changed_code)
    }

    @last_decided = now

    // allow(unchecked-edit): a press after a change was stopped above.
    await save(Seen.of(shown)) catch refusal {
      if refusal.code == changed_code { excuse_change() }
      fail refusal
    }
  }

  // The server has refused a press over a change to what's shown. So that change mustn't stop the
  // next press too, whether it has been drawn or is still to come.
  pub fn excuse_change() {
    if shown == @known { @status = :change_excused } else { catch_up(shown) }
  }

  // The same, for a refusal that may bring no change, and so mustn't excuse a later one.
  pub fn excuse_drawn_change() { catch_up(shown) }

  // Call this once the guardian's own change to what's shown is saved. Any other still counts.
  pub fn note_own_change(change: fn(T) -> T) { catch_up(change(@known)) }
}
