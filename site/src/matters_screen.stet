// Every matter in the office.
import ../../src/matters
import ./shell { Shell }

view MattersScreen() at "/" in Shell {
  live labels = await Server.matters.labels()

  <h1>"Matters"</h1>
  <ul class="list">
    for label in @labels { <li>{label}</li> }
  </ul>
}
