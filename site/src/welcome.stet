// What a visitor sees: what the board is for, beside the form for signing in.
import ../../share/plan { Band, Measurements, Plan }
import ../../share/slates { Colour, Slate }
import ./drawing { RoofDrawing }
import ./sign_in { SignInForm }

// This is only an illustration. A visitor can't see the real board.
const example = Plan {
  roof: Measurements { width: 5_600, height: 3_000, lap: 75 },
  bands: [
    example_band(1, "Duchess", :heather, 610, 305, 3),
    example_band(2, "Countess", :blue_grey, 510, 255, 4),
    example_band(3, "Ladies", :green, 405, 205, 4),
    example_band(4, "Doubles", :silver, 305, 155, 6),
  ],
}

fn example_band(lot: Int, name: Str, colour: Colour, length: Int, width: Int, rows: Int) -> Band {
  Band { lot, name, colour, slate: Slate { length, width }, price: 1.00, rows }
}

pub view Welcome() {
  <main class="welcome">
    <div class="stack">
      <h1>"A roof from odd lots"</h1>
      <p class="muted">
        "One leftover lot seldom covers a roof, but several can, with the largest slates at the "
        "bottom. Measure yours, see it laid row by row, and make the quarry an offer."
      </p>
      <RoofDrawing plan={example} has_labels/>
    </div>
    <SignInForm/>
  </main>
}
