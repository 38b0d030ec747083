// The dialog in which a guardian describes a child.
import calls
import editing { Draft }
import widgets/dialog
import ../../share/profile { AgeGroup, Animal }
import ../../src/children { Profile, ShownChild }
import ./child_parts { AnimalFace }
import ./layout { Field }

pub view NewChildDialog(on.close) {
  var draft = Draft<Profile>.blank().preset((edit new) => {
    new.animal.set(:fox)
    new.age_group.set(:seven_to_nine)
  })

  <dialog.Dialog aria-label="New child" on.close={on.close()}>
    <h2>"Add a child"</h2>
    <form
      edits={edit @draft}
      key="new child"
      on.submit={
        _ = await Server.children.add(form)
        form.reset()
        on.close()
      }
    >
      <ProfileFields profile={edit @draft}/>
      <footer>
        <button type="button" on.click={on.close()}>"Cancel"</button>
        <button class="primary">"Add"</button>
      </footer>
    </form>
  </dialog.Dialog>
}

pub view EditChildDialog(child: ShownChild, on.close) {
  var draft = Draft.of(child.profile)

  <dialog.Dialog aria-label="Child's details" on.close={on.close()}>
    <h2>"Edit {child.profile.nickname}"</h2>
    <form
      edits={edit @draft}
      key={child.id}
      on.submit={
        await Server.children.change(child.id, form)
        on.close()
      }
    >
      <ProfileFields profile={edit @draft}/>
      <footer>
        <RemoveButton child={child}/>
        <button type="button" on.click={on.close()}>"Cancel"</button>
        <button class="primary">"Save"</button>
      </footer>
    </form>
  </dialog.Dialog>
}

view RemoveButton(child: ShownChild) {
  // This needs no press_guard, since it asks first, and no other save is made in its dialog.
  live decision = calls.deciding_on(child)

  <button
    type="button"
    class="ghost remove-child"
    on.click={
      is_sure = await dialog.confirm(
        "Remove {child.profile.nickname} from the club?",
        detail: "They'll be taken out of every room, and lose their approvals. This can't be undone.",
        accept: "Remove from the club",
        decline: "Keep",
        is_destructive: true,
      )
      if is_sure { await Server.children.remove(@decision.seen) }
    }
  >
    "Remove"
  </button>
}

view ProfileFields(edit profile: Draft<Profile>) {
  <p class="muted">"Other families in the club will see these details, beside your name."</p>
  <Field label="Nickname" value={edit @profile.nickname} required autofocus autocomplete="off"/>
  <label>
    "Age"
    <select value={edit @profile.age_group}>
      for group in AgeGroup.all { <option value={group.name}>{group.label}</option> }
    </select>
  </label>
  <fieldset class="animal-picker">
    <legend>"Animal"</legend>
    for animal in Animal.all {
      <label>
        <input type="radio" aria-label={animal.name} value={animal} checked={edit @profile.animal}/>
        <AnimalFace animal={animal}/>
      </label>
    }
  </fieldset>
}
