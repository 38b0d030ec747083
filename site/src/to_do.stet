// The things that are waiting for the user, at the top of the home screen.
import icons { Icon }
import widgets/relative_time { RelativeTime }
import ../../src/notices { ShownNotice }

pub view NoticeRow(notice: ShownNotice) {
  live text = news(notice)

  <li class="notice">
    <span class="mark"><Icon name={icons.bell}/></span>
    <div>
      <p>{@text}</p>
      <small class="muted"><RelativeTime at={notice.sent} is_past={true}/></small>
    </div>
    <button
      class="small ghost"
      aria-label="Dismiss: {@text}"
      on.click={await Server.notices.dismiss(notice.id)}
    >
      "Dismiss"
    </button>
  </li>
}

fn news(notice: ShownNotice) -> Text {
  ShownNotice { by, nickname, room_title, .. } = notice
  match notice.event {
    :taken_out => "{by} took {nickname} out of {room_title}."
    :moved => "{by} changed the time of {room_title}. {nickname} is still signed up."
    :canceled => "{by} canceled {room_title}, which {nickname} was signed up for."
  }
}
