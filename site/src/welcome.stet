// What a visitor sees above the sign-in form.
import ../../share/geology { Rock }
import ./rocks { Swatch }

pub view Welcome() {
  <div class="stack welcome">
    <div class="row">
      for rock in Rock.all if rock is not :other { <Swatch rock={rock}/> }
    </div>
    <h1>"Which Cores Can Go"</h1>
    <p class="muted">
      "Vote on which cores make room on the shelves. Every formation keeps an example."
    </p>
  </div>
}
