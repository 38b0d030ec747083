// The first screen: what's waiting for the user, and a card for each of their children.
import icons { Icon }
import ../../src/account
import ../../src/friend_notices
import ../../src/home { Overview }
import ../../src/rooms { ShownRoom }
import ./child_forms { EditChildDialog, NewChildDialog }
import ./child_parts { AnimalFace }
import ./layout { Shell }
import ./prospect_row
import ./room_parts { ActivityTile, StageBadge, day_of, hours_of, places_taken }
import ./rooms_screen { joinable }
import ./to_do { ToDo }
import ./wait_buttons { WaitButtons }
import ../../src/notices

view HomeScreen() at "/" in Shell {
  live me = await Server.account.me()
  live family = await Server.home.family()
  live rooms = await Server.rooms.coming_up()
  live notices = await Server.notices.mine()
  live friend_notices = await Server.friend_notices.mine()
  live is_host = @me.role.can_host()
  var is_adding = false

  <h1>"Hello, {@me.name}"</h1>
  <ToDo
    family={@family}
    rooms={@rooms}
    notices={@notices}
    friend_notices={@friend_notices}
    is_host={@is_host}
  />
  if @is_host {
    <Hosting rooms={@rooms.filter(room => room.is_hosted_by_me)}/>
  }
  <div class="row home-heading">
    <h2>"Your family"</h2>
    <button
      class="end"
      class.primary={@family.is_empty() and not @is_host}
      on.click={@is_adding = true}
    >
      <Icon name={icons.plus}/>"Add a child"
    </button>
  </div>
  if @family.is_empty() {
    <div class="empty">
      if @is_host {
        <p>"Hosts can have children in the club too."</p>
      } else {
        <h3>"Start by adding your child"</h3>
        <p>"Then choose their friends, and sign them up for a playroom."</p>
      }
    </div>
  }
  <div class="cards family">
    for own in @family key own.child.id { <ChildCard own={own} rooms={@rooms}/> }
  </div>
  if @is_adding { <NewChildDialog on.close={@is_adding = false}/> }
}

view Hosting(rooms: [ShownRoom]) {
  <div class="row home-heading">
    <h2>"You're hosting"</h2>
    <a class="button primary end" href="/new-room"><Icon name={icons.plus}/>"Set up a room"</a>
  </div>
  if rooms.is_empty() {
    <p class="empty">"Set up a room, and guardians can sign their children up for it."</p>
  } else {
    <ul class="cards agenda hosting">
      for room in rooms { <AgendaRow room={room} class="card"/> }
    </ul>
  }
}

view ChildCard(own: Overview, rooms: [ShownRoom]) {
  live child = own.child
  live booked = rooms.filter(room => room.inside.any(it => it.id == own.child.id))
  live open_count = joinable(rooms, own.child.id).size
  var is_editing = false

  <article class="card child-card">
    <div class="room-heading">
      <AnimalFace animal={@child.profile.animal}/>
      <div>
        <h2>{@child.profile.nickname}</h2>
        <p class="muted">"Age {@child.profile.age_group.label}"</p>
      </div>
      <button
        class="ghost icon"
        aria-label="Edit {@child.profile.nickname}"
        on.click={@is_editing = true}
      >
        <Icon name={icons.pencil}/>
      </button>
    </div>
    if @booked.is_empty() {
      <p class="muted">"Not signed up for any room yet."</p>
    } else {
      <ul class="agenda">
        for room in @booked { <AgendaRow room={room}/> }
      </ul>
    }
    <Waits child_id={@child.id} rooms={rooms}/>
    <div class="row child-links">
      <div class="seats">
        for friend in own.friends[..min(own.friends.size, 4)] {
          <AnimalFace animal={friend.profile.animal}/>
        }
      </div>
      <a href="/approvals?child={@child.id}">
        if own.friends.is_empty() {
          "Choose friends"
        } else {
          {own.friends.size.with_noun("friend", "friends")}
        }
      </a>
      if @open_count > 0 {
        <a class="end" href="/rooms?child={@child.id}">
          "Can join {@open_count.with_noun("room", "rooms")}"
        </a>
      } else {
        <a class="end" href="/rooms">"See the rooms"</a>
      }
    </div>
  </article>
  if @is_editing {
    <EditChildDialog child={@child} on.close={@is_editing = false}/>
  }
}

// The style sheet hides the list while it has no rows.
view Waits(child_id: Str, rooms: [ShownRoom]) {
  <ul class="agenda waits" aria-label="Waiting lists">
    for room in rooms {
      prospect =
        room.family.first_where(it => it.child.id == child_id and it.wait is not none) else continue
      <li>
        <ActivityTile activity={room.offer.activity}/>
        <div>
          <a href="/rooms/{room.id}">{room.title}</a>
          <small class="muted">"{day_of(room.offer)} · {hours_of(room.offer)}"</small>
          <p>{prospect_row.describe(room, prospect)}</p>
          <div class="row"><WaitButtons room={room} prospect={prospect}/></div>
        </div>
      </li>
    }
  </ul>
}

view AgendaRow(room: ShownRoom, ...li) {
  <li ...>
    <ActivityTile activity={room.offer.activity}/>
    <div>
      <a href="/rooms/{room.id}">{room.title}</a>
      <small class="muted">"{day_of(room.offer)} · {hours_of(room.offer)}"</small>
      if room.waiting > 0 { <small class="muted">"{room.waiting} waiting"</small> }
    </div>
    if room.stage is :open {
      <small class="muted places">{places_taken(room)}</small>
    } else {
      <StageBadge stage={room.stage}/>
    }
  </li>
}
