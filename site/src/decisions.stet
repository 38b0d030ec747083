// Stops a guardian's press once if someone else has changed what its button agrees to.
// `calls.deciding_on` won't do, since it takes all that comes with the reply to a save for the
// person's own change.
import calls { CallError, Seen }

const changed_code = "changed_elsewhere"

const changed_message =
  "That wasn't saved, because this has changed since you opened it. Please check it and try again."

const double_press = 500ms

// A change stops counting once they decide on something else this long after it was drawn, so a
// list that has been open all day doesn't stop them at each row.
const old_news = 10m
var last_decided = Moment.epoch()

// `shows_noes` says that a no from the family always changes `shown`. It doesn't change a switch
// that's off.
pub helper deciding_on<T: Owned + Copy + Equal>(shown: T, shows_noes: Bool = false) {
  // What the guardian is taken to know, and when something else was last drawn.
  var known = shown
  var changed_at: Moment? = none
  var stopped_at: Moment? = none

  // Whether the server has refused a press over a change that's still to be drawn.
  var is_forewarned = false

  // This also notices a change that's then undone.
  task watch {
    restart on shown

    if @is_forewarned {
      catch_up(shown)
    } else if shown != @known or @changed_at is not none {
      @changed_at = Clock.now()
    }
  }

  fn catch_up(take latest: T) {
    @known = latest
    @changed_at = none
    @is_forewarned = false
  }

  fn should_stop(now: Moment) -> Bool {
    if @stopped_at is some(at) and at <= now < at + double_press { return true }
    if @changed_at is some(at) { @last_decided < at + old_news } else { shown != @known }
  }

  // Runs `save` with what's shown, unless the press is stopped.
  pub fn send(save: fn(Seen<T>) fails CallError) {
    now = Clock.now()
    is_stopped = should_stop(now)
    catch_up(shown)
    if is_stopped {
      @stopped_at = now
      fail calls.invalid(changed_message).with_code(changed_code)
    }

    @last_decided = now

    // allow(unchecked-edit): a press after a change was stopped above.
    await save(Seen.of(shown)) catch refusal {
      // The server has stopped this press, so the same change mustn't stop the next.
      is_no = refusal.code == "said_no"
      if is_no or refusal.code == changed_code {
        is_still_to_come = shown == @known and (shows_noes or not is_no)
        catch_up(shown)
        @is_forewarned = is_still_to_come
      }

      fail refusal
    }
  }

  // Call this once the guardian's own change to what's shown is saved. Any other still counts.
  pub fn note_own_change(change: fn(T) -> T) { catch_up(change(@known)) }
}
