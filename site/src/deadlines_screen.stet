// Every pending deadline in the office, by month.
import locale
import ../../src/docket { Listing }
import ../../src/office
import ./deadline_rows { Listings }
import ./shell { Shell }

view DeadlinesScreen() at "/deadlines" in Shell {
  live pending = await Server.docket.all()
  live overview = await Server.office.overview()

  <title>"Deadlines"</title>
  <header>
    <hgroup>
      <h1>"Deadlines"</h1>
      // A printout has to say which day its counts are from.
      <p class="summary">"{@pending.size} pending on {locale.date(@overview.today, :full)}"</p>
    </hgroup>
  </header>
  if @pending.is_empty() {
    <p class="empty">"No deadlines are pending. Add one from its matter's screen."</p>
  }
  for month, listings in by_month(@pending) {
    <section class="docket">
      <h2>{month}</h2>
      <Listings listings={listings} today={@overview.today}/>
    </section>
  }
}

fn by_month(listings: [Listing]) -> Map<Text, List<Listing>> {
  var months = Map<Text, List<Listing>>()
  for listing in listings {
    months.get_or_insert(locale.date(listing.deadline.terms.due, :month_and_year), []).push(listing)
  }

  months
}
