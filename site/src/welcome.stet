// What a visitor sees.
import ../../share/terms { Pattern }
import ./drawings { Tile }
import ./sign_in { SignInForm }

pub view Welcome() {
  <main class="welcome">
    <div class="frieze" aria-hidden="true">
      for pattern in Pattern.all key pattern { <Tile pattern={pattern}/> }
    </div>
    <div class="entry">
      <hgroup>
        <h1>"Enough Tiles for the Kiln"</h1>
        <p>
          "Log what you paint, watch your wall fill, and know how many more to start. What the kiln breaks is never held against you."
        </p>
      </hgroup>
      <SignInForm/>
    </div>
  </main>
}
