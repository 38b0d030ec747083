// What people see before they're in the club.
import icons { Icon }
import ../../share/profile { Animal }
import ./child_parts { AnimalFace }
import ./sign_in { SignInForm }

pub view Welcome() {
  <main class="welcome">
    <div class="stack">
      <p class="brand"><Icon name={icons.shapes}/>"Playcircle"</p>
      <h1>"Friends both families approve"</h1>
      <Parade/>
      <ol>
        <li>"Choose who your child may play, build or chat with."</li>
        <li>"Sign them up for the rooms that they can join."</li>
        <li>"Change your mind at any time."</li>
      </ol>
    </div>
    <SignInForm/>
  </main>
}

// The screen that was refused takes this one's place as soon as the person is let in.
pub view Waiting() {
  <div class="stack dead-end">
    <Parade/>
    <h1>"You're on the doorstep"</h1>
    <p>
      "A host will let you in once they know who you are. That keeps the children's names and rooms among the club's families."
    </p>
  </div>
}

view Parade() {
  <div class="parade">
    for animal in Animal.all[..6] { <AnimalFace animal={animal}/> }
  </div>
}
