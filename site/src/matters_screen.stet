// Every matter in the office.
import ../../src/matters
import ./layout { Layout }

view MattersScreen() at "/" in Layout {
  live labels = await Server.matters.labels()

  <h1>"Matters"</h1>
  <ul class="list">
    for label in @labels { <li>{label}</li> }
  </ul>
  <button on.click={Server.sign_out("/")}>"Sign out"</button>
}
