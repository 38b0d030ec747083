// How a child is drawn, wherever they appear.
import locale
import ../../share/profile { Animal }
import ../../src/children { ShownChild }

pub view AnimalFace(animal: Animal) {
  <span class="animal" style.--hue="{Int(animal) * 137 + 55}" aria-hidden="true">
    {animal.emoji}
  </span>
}

// Two families can choose the same nickname, so the guardian's name goes with it.
pub view ChildLabel(child: ShownChild) {
  <div class="child-label">
    <AnimalFace animal={child.profile.animal}/>
    <div>
      <b>{child.profile.nickname}</b>
      <small>"{child.guardian}'s child · {child.profile.age_group.label}"</small>
    </div>
  </div>
}

pub fn nicknames(group: [ShownChild]) -> Text {
  locale.list(group.map(child => Text(child.profile.nickname)))
}
