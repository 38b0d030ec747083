// The club's rooms, with which of them each of the user's children can join.
import icons { Icon }
import widgets/tabs
import ../../src/rooms { ShownRoom }
import ./child_parts { AnimalFace }
import ./layout { Shell }
import ./prospect_row { ProspectRow }
import ./room_parts { ActivityChips, ActivityTile, StageBadge, day_of, hours_of, places_and_waits }
import ../../src/account
import ../../src/children

table Period | label: Str {
  coming     | "Coming up"
  hosting    | "Hosted by you"
  past       | "Past"
}

// `child` is the id of a child, to list only the rooms that they can join.
view RoomsScreen(edit show: Period = :coming, edit child: Text = "") at "/rooms" in Shell {
  live me = await Server.account.me()
  live family = await Server.children.mine()
  live rooms = await Server.rooms.coming_up()
  live is_host = @me.role.can_host()
  live periods = Period.all.filter(period => period != :hosting or @is_host)

  <title>"Playrooms"</title>
  <header>
    <h1>"Playrooms"</h1>
    if @is_host {
      <a class="button primary" href="/new-room"><Icon name={icons.plus}/>"Set up a room"</a>
    }
  </header>
  <tabs.Tabs
    id="period"
    aria-label="Which rooms"
    items={@periods}
    selected={@show}
    on.select={@show = value}
  >
    view label(period) { {period.label} }
  </tabs.Tabs>
  <tabs.Panel id="period" class="stack">
    match @show {
      :coming => {
        if not @family.is_empty() {
          <div class="row filters" role="group" aria-label="Filter">
            <button class="small" aria-pressed={@child == ""} on.click={@child = ""}>
              "All rooms"
            </button>
            for own in @family {
              <button class="small" aria-pressed={@child == own.id} on.click={@child = own.id}>
                "{own.profile.nickname} can join ({joinable(@rooms, own.id).size})"
              </button>
            }
          </div>
        }
        if @child == "" {
          <RoomCards rooms={@rooms} empty="No rooms are planned yet."/>
        } else {
          <RoomCards
            rooms={joinable(@rooms, @child)}
            empty="None right now. “All rooms” shows what each one needs."
          />
        }
      }
      :hosting => <RoomCards
        rooms={@rooms.filter(room => room.is_hosted_by_me)}
        empty="You aren't hosting any rooms."
      />
      :past => <PastRooms/>
    }
  </tabs.Panel>
}

pub fn joinable(rooms: [ShownRoom], child_id: Str) -> List<ShownRoom> {
  rooms.filter(room => room.family.any(it => it.child.id == child_id and it.fit is :can_join(_)))
}

view PastRooms() {
  live past = Server.rooms.past()

  if @past is some(past) { <RoomCards rooms={past} empty="No rooms have ended yet."/> }
}

view RoomCards(rooms: [ShownRoom], empty: Str) {
  if rooms.is_empty() { <p class="empty">{empty}</p> }
  <div class="cards">
    for room in rooms { <RoomCard room={room}/> }
  </div>
}

view RoomCard(room: ShownRoom) {
  live prospects = room.family.filter(it => room.stage != :over or it.fit is :inside)

  <article class="card room-card" class.is-paused={room.stage is :paused}>
    <div class="room-heading">
      <ActivityTile activity={room.offer.activity}/>
      <div>
        <h2><a href="/rooms/{room.id}">{room.title}</a></h2>
        <p class="muted when">"{day_of(room.offer)} · {hours_of(room.offer)}"</p>
      </div>
    </div>
    <div class="row">
      <ActivityChips room={room}/>
      <div class="end"><StageBadge stage={room.stage}/></div>
    </div>
    <div class="row">
      <div
        class="seats"
        role="img"
        aria-label="Inside: {child_parts.names_among(room.inside, room.inside)}"
      >
        for inside in room.inside { <AnimalFace animal={inside.profile.animal}/> }
        for _ in room.inside.size..room.places { <span class="free-seat"></span> }
      </div>
      <small class="muted places">{places_and_waits(room)}</small>
    </div>
    if not @prospects.is_empty() {
      <ul class="prospects">
        for prospect in @prospects key prospect.child.id {
          <ProspectRow room={room} prospect={prospect}/>
        }
      </ul>
    }
  </article>
}
