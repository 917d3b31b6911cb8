// What a visitor sees: what the board is for, beside the form for signing in.
import ../../share/laid_slope { slopes_of }
import ../../share/plan { Load, Measurements, Plan, one_slope }
import ../../share/slates { Colour, Slate }
import ./drawing { SlopeDrawing }
import ./sign_in { SignInForm }

// This is only an illustration. A visitor can't see the real board.
const example = Plan {
  slopes: one_slope(Measurements { width: 5_600, height: 3_000, lap: 75 }),
  loads: [
    example_load(1, "Duchess", :heather, 610, 305, 3),
    example_load(2, "Countess", :blue_grey, 510, 255, 4),
    example_load(3, "Ladies", :green, 405, 205, 4),
    example_load(4, "Doubles", :silver, 305, 155, 6),
  ],
}

fn example_load(lot: Int, name: Str, colour: Colour, length: Int, width: Int, rows: Int) -> Load {
  Load { lot, name, colour, slate: Slate { length, width }, price: 1.00, rows: [rows] }
}

pub view Welcome() {
  <main class="welcome">
    <div class="stack">
      <h1>"A roof from odd lots"</h1>
      <p class="muted">
        "One leftover lot seldom covers a roof, but several can, with the largest slates at the "
        "bottom. Measure yours, see it laid row by row, and make the quarry an offer."
      </p>
      <SlopeDrawing slope={slopes_of(example)[0]} has_labels/>
    </div>
    <SignInForm/>
  </main>
}
