// What a visitor sees: the sign-in form, beside two made-up blocks that explain the idea.
import router
import time { DayNumber }
import ../../share/rates { Haul, History }
import ../../share/readings { Reading }
import ./block_card { BlockCard }
import ./chart_scale { Scale }
import ./layout { Brand }
import ./sign_in { SignInForm }

pub view Welcome() {
  <div class="shell">
    <header><Brand/></header>
    <main class="welcome">
      <div class="pitch">
        <h1>"Is that block littered fast, or just long forgotten?"</h1>
        <p>
          "Report what you pick up, and your crew learns how fast each block gets dirty again, and how much is lying there today."
        </p>
      </div>
      <div class="stack entrance">
        if router.segments().first() == "join" {
          <p class="alert primary">
            "You're invited to a cleanup crew. Sign in or create an account to join it."
          </p>
        }
        <SignInForm/>
      </div>
      <Example/>
    </main>
  </div>
}

view Example() {
  var today = time.date(Clock.now()).day_number()
  live fast =
    cleaned(@today, [(100, 90), (86, 160), (70, 196), (56, 150), (40, 200), (25, 190), (10, 184)])
  live neglected = cleaned(@today, [(100, 140), (80, 30)])
  live scale = Scale([@fast, @neglected], @today, 105)
  live typical = readings.typical_rate([@fast, @neglected])

  <figure>
    <BlockCard reading={@fast} typical_rate={@typical} scale={@scale}>"Market St"</BlockCard>
    <BlockCard reading={@neglected} typical_rate={@typical} scale={@scale}>"Mill Lane"</BlockCard>
    <figcaption class="muted">
      "In this example, both blocks have the same litter today. One needs a bin, and the other just needs a visit."
    </figcaption>
  </figure>
}

// Each full cleaning is how many days ago it was, and its pieces.
fn cleaned(today: DayNumber, cleanings: [(Int, Size)]) -> Reading {
  hauls =
    cleanings.map(((days_ago, pieces)) => Haul { day: today - days_ago, pieces, is_full: true })
  Reading(History(hauls), today)
}
