// Any query can tell whether a family has answered, since a private row's key isn't private. Only
// its proof in privacy.stet shows that it doesn't pass that on, so each has to have one.
import server/scenarios { served_routes }
import ./main { play }

const source: [u8] = embed "privacy.stet"

// The mutations, the library's own routes, and the list of people, which README.md names as only
// tested. Don't add a query here.
const without_proof = """
  account/change_password account/join account/sign_in approvals/say_no approvals/say_yes
  children/add children/change children/remove friend_notices/dismiss hosting/cancel hosting/change
  hosting/set_up invitations/send invitations/withdraw notices/dismiss people/let_in people/list
  people/set_disabled people/set_role reset/send_link reset/set_password sign_ups/join
  sign_ups/leave sign_ups/take_out waits/start waits/stop live session sign_out
  """

test "each query is compared in two clubs that look alike, and for a newcomer" with scenarios {
  (for_members, for_newcomers) = source.cut_bytes("pub fn newcomer_learns_nothing")
  play(() => {
    queries = served_routes()
      .filter_map(((_, path)) => some(Text(try path.strip_prefix("/_calls/"))))
      .filter(name => not without_proof.words().list().has(name))
    expect queries.has("rooms/one")
    unproved = queries.filter(name => {
      call: Text = "{name.replace("/", ".")}(user, b"
      not for_members.contains(call) or not (for_newcomers else never).contains(call)
    })

    expect unproved == []
  })
}
