// Every matter in the office.
import ../../src/matters
import ./shell { Shell }

view MattersScreen() at "/matters" in Shell {
  live labels = await Server.matters.labels()

  <header><h1>"Matters"</h1><a class="button primary" href="/new">"Open a matter"</a></header>
  <ul class="list">
    for label in @labels { <li>{label}</li> }
  </ul>
}
