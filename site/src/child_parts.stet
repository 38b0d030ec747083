// How a child is drawn, wherever they appear.
import ../../share/profile { Animal }

pub view AnimalFace(animal: Animal) {
  <span class="animal" style.--hue="{Int(animal) * 137 + 55}" aria-hidden="true">
    {animal.emoji}
  </span>
}
