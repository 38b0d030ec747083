// Clubs as earlier builds saved them, which have to go on opening.
import server/scenarios { TestClient, anonymous, checkpoint }
import ../main { play }
import ../reset
import ./accounts { email_of, mailed_code, signed_in }

// Saved before a place from a list brought a mail. Mia is in Karts from its list, with her notice,
// and Ava is waiting.
pub const before_mail = embed "../../test/club_before_mail/"

// Saved before titles were checked, and before noes and senders were recorded. The admin's Mia and
// Max may play and build, and there's a no to chatting. Omar, another admin, has invited Pat. There
// are two empty rooms, and one's title has a line break.
pub const before_senders = embed "../../test/club_before_senders/"

pub fn play_old_club(saved: [(Str, [u8])], scene: fn()) {
  paths = saved.map(((name, _)) => Text("data/{name}"))
  play(files: List.filled_by(saved.size, i => (paths[i][..], saved[i].1)), scene)
}

// A test can't check a password that the real server saved, so this resets it by mail.
pub fn old_admin() -> TestClient {
  since = checkpoint()
  anonymous().send(Server.reset.send_link(email_of("admin")))
  anonymous().send(Server.reset.set_password(mailed_code("admin", since), "a-password"))
  signed_in("admin")
}
