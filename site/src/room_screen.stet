// One room: what it allows, who is inside, and how the user's children stand with it.
import icons { Icon }
import unicode
import ../../src/rooms { RoomInFull, ShownRoom }
import ./child_parts { name_among }
import ./circle { Circle }
import ./layout { Shell }
import ./room_family { RoomFamily }
import ./room_forms { HostButtons }
import ./room_parts { ActivityChips, ActivityTile, StageBadge, day_of, hours_of }
import ./room_roster { RoomRoster }

view RoomScreen(id: Text) at "/rooms/{id}" in Shell {
  live full = await Server.rooms.one(id)
  live room = @full.room

  <title>{@room.title}</title>
  <header>
    <div class="room-heading large">
      <ActivityTile activity={@room.offer.activity}/>
      <div>
        <h1>{@room.title}</h1>
        <p class="muted when">
          "{day_of(@room.offer)} · {hours_of(@room.offer)} · Hosted by {@room.host}"
        </p>
      </div>
    </div>
    if @full.may_host { <HostButtons room={@room}/> }
  </header>
  <div class="stack">
    <div class="row"><ActivityChips room={@room}/><StageBadge stage={@room.stage}/></div>
    if not @room.about.is_blank() { <p class="typed">{@room.about}</p> }
  </div>
  if @room.stage is :paused { <PauseAlert full={@full}/> }
  <div class="room-columns">
    <div class="stack">
      if not @room.family.is_empty() { <RoomFamily room={@room}/> }
      if @full.directions is some(directions) and not directions.is_blank() {
        <Directions text={directions}/>
      }
      <RoomRoster full={@full}/>
    </div>
    if @room.stage != :over { <Circle full={@full}/> }
  </div>
}

view Directions(text: Str) {
  <div class="card stack">
    <h2>"How to get in"</h2>
    <p class="typed directions">{text}</p>
    if first_link(text) is some(link) {
      <p>
        <a class="button" href={link} target="_blank" rel="noreferrer">
          <Icon name={icons.external_link}/>"Open the link"
        </a>
      </p>
    }
    <small class="muted">"Only the host, the admins and the families inside see this."</small>
  </div>
}

// A link is often in a sentence, whose punctuation isn't part of it.
fn first_link(text: Str) -> Href? {
  rest = try text.cut_text("https://").1
  (word, _) = unicode.split_prefix_where(rest, c => not is_any_space(c))
  (address, _) = unicode.split_suffix_where(word, c => closing_marks.has(c))
  safe_href("https://{address}")
}

// Unicode doesn't count the two zero-width ones.
fn is_any_space(c: Char) -> Bool { c.is_space() or c is '\u{200B}' | '\u{FEFF}' }

// The marks that end a sentence or a clause, quotation marks and closing brackets, in any script.
const closing_marks: List<Char> =
  chars_with("Terminal_Punctuation") + chars_with("Quotation_Mark") + chars_with("Pe") + ['>', '…']

fn chars_with(property: Str) -> List<Char> {
  var found = List<Char>()
  for range in (unicode.property_ranges(property) else never).chunks(2) {
    for code in range[0]..=range[1] { found.push(Char(code)) }
  }

  found
}

view PauseAlert(full: RoomInFull) {
  live pairs = unapproved_pairs(full)
  live doing = full.room.offer.activity.doing

  <div class="alert warning pause" role="status">
    <Icon name={icons.pause}/>
    <div>
      <b>"This room is paused."</b>
      if @pairs.is_empty() {
        <p>"Two of the children inside are no longer approved for {@doing} together."</p>
      } else {
        <p>"There's no longer a yes from both families for {@doing}: {@pairs.join("; ")}."</p>
      }
      <p>"It goes on once the host or a guardian takes out one child of each such pair."</p>
    </div>
  </div>
}

// The server sends only the pairs that this user may know about.
fn unapproved_pairs(full: RoomInFull) -> List<Text> {
  names = full.room.inside.map(child => name_among(child, full.room.inside))
  full.links
    .filter(link => link.activity == full.room.offer.activity and not link.is_agreed)
    .map(link => "{names[link.one]} and {names[link.other]}")
}
