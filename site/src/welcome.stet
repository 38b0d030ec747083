// What people see before they're in the club.
import icons { Icon }
import ../../share/profile { Animal }
import ./child_parts { AnimalFace }
import ./sign_in { SignInForm }

pub view Welcome() {
  <main class="welcome">
    <div class="stack">
      <p class="brand"><Icon name={icons.shapes}/>"Playcircle"</p>
      <h1>"Friends both families approve"</h1>
      <Parade/>
      <ol>
        <li>"Choose who your child may play, build or chat with."</li>
        <li>"See which playrooms they can join, and sign them up."</li>
        <li>"Change your mind at any time. A room never goes on without your yes."</li>
      </ol>
    </div>
    <SignInForm/>
  </main>
}

// The screen that was refused takes this one's place as soon as the person is let in.
pub view Waiting() {
  task live { await Server.follow_changes() }

  <main class="flow narrow">
    <Parade/>
    <h1>"You're on the doorstep"</h1>
    <p>
      "A host will let you in once they know who you are. That keeps the children's names and rooms among the club's families."
    </p>
    <p><button on.click={Server.sign_out("/")}>"Sign out"</button></p>
  </main>
}

view Parade() {
  <div class="parade">
    for animal in Animal.all[..6] { <AnimalFace animal={animal}/> }
  </div>
}
