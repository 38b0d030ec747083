// How a child is drawn, wherever they appear.
import locale
import ../../share/names { nickname_key }
import ../../share/profile { Animal }
import ../../src/children { ShownChild }

pub view AnimalFace(animal: Animal) {
  <span class="animal" style.--hue="{Int(animal) * 137 + 55}" aria-hidden="true">
    {animal.emoji}
  </span>
}

// Two families can choose the same nickname, so the guardian's name goes with it.
pub view ChildLabel(child: ShownChild) {
  <div class="child-label">
    <AnimalFace animal={child.profile.animal}/>
    <div>
      <b>{child.profile.nickname}</b>
      <small>"{child.guardian}'s child · {child.profile.age_group.label}"</small>
    </div>
  </div>
}

pub fn name_and_age(name: Str, child: ShownChild) -> Text {
  "{name} is aged {child.profile.age_group.label}."
}

pub fn full_name(child: ShownChild) -> Text {
  "{child.profile.nickname} ({child.guardian}'s child)"
}

// Just the nickname, unless someone else in `group` has it too.
pub fn name_among(child: ShownChild, group: [ShownChild]) -> Text {
  wanted = nickname_key(child.profile.nickname)
  is_shared = group.any(it => it.id != child.id and nickname_key(it.profile.nickname) == wanted)
  if is_shared { full_name(child) } else { child.profile.nickname }
}

pub fn names_among(named: [ShownChild], group: [ShownChild]) -> Text {
  locale.list(named.map(child => name_among(child, group)))
}
