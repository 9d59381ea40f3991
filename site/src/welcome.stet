// What a visitor sees.
import ./pot { Pot }
import ./sign_in { SignInForm }

pub view Welcome() {
  <main class="welcome">
    <div class="stack">
      <div class="pot-row" aria-hidden="true">
        <Pot shape={:vase} stage={:raw}/>
        <Pot shape={:jar} stage={:bisqued}/>
        <Pot shape={:bowl} stage={:glazed}/>
        <Pot shape={:teapot} stage={:finished}/>
      </div>
      <h1>"Finishing your last pots"</h1>
      <p>
        "Leaving the studio doesn't mean leaving your work behind. Record your pieces, give your last day, and see when you can come in to glaze and collect."
      </p>
      <p>"If a firing is canceled, your days move with it."</p>
    </div>
    <SignInForm/>
  </main>
}
