// What a visitor sees.
import icons { Icon }
import ../../share/profile { Animal }
import ./child_parts { AnimalFace }
import ./sign_in { SignInForm }

pub view Welcome() {
  <main class="welcome">
    <div class="stack">
      <p class="brand"><Icon name={icons.shapes}/>"Playcircle"</p>
      <h1>"Friends both families approve"</h1>
      <div class="parade">
        for animal in Animal.all[..6] { <AnimalFace animal={animal}/> }
      </div>
      <ol>
        <li>"Choose who your child may play, build or chat with."</li>
        <li>"See which playrooms they can join, and sign them up."</li>
        <li>"Change your mind at any time. A room never goes on without your yes."</li>
      </ol>
    </div>
    <SignInForm/>
  </main>
}
