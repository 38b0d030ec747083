// For each of the user's children, who they may play, build or chat with.
import fields
import extra/data_table
import widgets/tabs
import ../../share/activity { Activity }
import ../../src/approvals { Approvals, Friend }
import ../../src/children { ShownChild }
import ../../src/rooms { ShownRoom }
import ./approval_switch { ApprovalSwitch }
import ./child_parts { AnimalFace, ChildLabel, name_among }
import ./layout { Shell }

view ApprovalsScreen(edit child: Text = "") at "/approvals" in Shell {
  live family = await Server.children.mine()
  live rooms = await Server.rooms.coming_up()
  live chosen = @family.first_where(it => it.id == @child) else @family.first()

  <title>"Approvals"</title>
  <header>
    <hgroup>
      <h1>"Approvals"</h1>
      <p>"Two children share an activity only when both families say yes."</p>
    </hgroup>
  </header>
  if @chosen is some(chosen) {
    <tabs.Tabs
      id="family"
      class="child-tabs"
      aria-label="Your children"
      items={@family}
      selected={chosen}
      on.select={@child = value.id}
    >
      view label(it) {
        <AnimalFace animal={it.profile.animal}/>
        {it.profile.nickname}
      }
    </tabs.Tabs>
    <tabs.Panel id="family" class="stack">
      <FriendsTable key={chosen.id} child={chosen} rooms={@rooms}/>
    </tabs.Panel>
  } else {
    <div class="empty">
      <p>"Once you've added a child, you can choose their friends here."</p>
      <a class="button" href="/">"Go to your family"</a>
    </div>
  }
}

// The table searches, sorts and filters by these.
data Row { id: Text, nickname: Text, guardian: Text, age: Text, status: Text }

Row is fields.Fields

fn row_of(friend: Friend) -> Row {
  ShownChild { id, profile, guardian } = friend.child
  Row {
    id,
    nickname: profile.nickname,
    guardian,
    age: profile.age_group.label,
    status: status(friend.approvals),
  }
}

fn status(approvals: Approvals) -> Text {
  if not approvals.asked.is_empty() { return "Waiting for you" }
  if approvals.ours.any(it => not approvals.theirs.has(it)) { return "Waiting for them" }
  if approvals.ours.is_empty() { "Not approved" } else { "Agreed" }
}

fn columns() -> List<data_table.Column> {
  var all: List<data_table.Column> = [
    data_table.column("nickname", "Child", also_shows: ["guardian"]),
    data_table.column("age", "Age", filter: true, hidden: true),
    data_table.column("status", "Status", filter: true, hidden: true),
  ]
  for activity in Activity.all {
    all.push(data_table.column(activity.name, activity.label, width: 200, has_data: false))
  }

  all
}

view FriendsTable(child: ShownChild, rooms: [ShownRoom]) {
  live friends = Server.approvals.friends(child.id)
  live rows = @friends.map(all => all.map(row_of))
  live listed = @friends?.map(it => copy it.child) else []
  live shown_columns = columns()
  live table = data_table.table(@rows, row => row.id, @shown_columns, default_sort: "nickname")

  <div class="row">
    <data_table.Search table={@table}/>
    <data_table.Filter table={@table} field="status"/>
    <data_table.Filter table={@table} field="age"/>
  </div>
  <data_table.Table
    table={@table}
    class="friends"
    label="{child.profile.nickname}'s approvals"
    empty="There are no other children in the club yet."
  >
    view cell(row, field) {
      friend = @friends?.first_where(it => it.child.id == row.id) else return
      if Activity.from_name(field) is some(activity) {
        <ApprovalSwitch
          child={child}
          friend={friend}
          friend_name={name_among(friend.child, @listed)}
          activity={activity}
          rooms={rooms}
        />
      } else {
        <ChildLabel child={friend.child}/>
      }
    }
  </data_table.Table>
  <data_table.Footer table={@table}/>
}
