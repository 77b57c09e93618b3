// What a visitor sees: what the app is for, a made-up result, and the form to sign in.
import ../../share/example
import ./diagram { Diagram }
import ./showing { Showing }
import ./sign_in { SignInForm }
import ./square_look { ZoneSwatch }

pub view Welcome() {
  live shown = Showing.of(example.old_town())

  <main class="welcome">
    <hgroup>
      <h1>"Where Locals Draw It"</h1>
      <p>
        "Plenty of neighborhoods have a name but no border. Tick the blocks that a name covers for you, and find out where your neighbors agree."
      </p>
    </hgroup>
    <div class="entrance"><SignInForm/></div>
    <div>
      <Diagram town={example.town()} shown={@shown}/>
      <p class="caption">
        <span>"A made-up Old Town, drawn by {@shown.counted.answered} people"</span>
        <span><ZoneSwatch zone={:core}/>"Agreed core"</span>
        <span><ZoneSwatch zone={:fringe}/>"Disputed fringe"</span>
      </p>
    </div>
  </main>
}
