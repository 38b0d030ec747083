// The first screen, with a card for each of the user's children.
import icons { Icon }
import ../../src/children { ShownChild }
import ./child_forms { NewChildDialog }
import ./child_parts { AnimalFace }
import ./layout { Shell }
import ./to_do { NoticeRow }
import ../../src/notices

view HomeScreen() at "/" in Shell {
  live family = await Server.children.mine()
  live notices = await Server.notices.mine()
  var is_adding = false

  <header>
    <h1>"Your family"</h1>
    <button class.primary={@family.is_empty()} on.click={@is_adding = true}>
      <Icon name={icons.plus}/>"Add a child"
    </button>
  </header>
  if not @notices.is_empty() {
    <ul class="card to-do">
      for notice in @notices { <NoticeRow notice={notice}/> }
    </ul>
  }
  if @family.is_empty() {
    <div class="empty">
      <h2>"Start by adding your child"</h2>
      <p>"Then choose their friends, and sign them up for a playroom."</p>
    </div>
  }
  <div class="cards">
    for child in @family { <ChildCard child={child}/> }
  </div>
  if @is_adding { <NewChildDialog on.close={@is_adding = false}/> }
}

view ChildCard(child: ShownChild) {
  <article class="card stack child-card">
    <header class="row">
      <AnimalFace animal={child.profile.animal}/>
      <hgroup>
        <h2>{child.profile.nickname}</h2>
        <p>"Age {child.profile.age_group.label}"</p>
      </hgroup>
    </header>
  </article>
}
