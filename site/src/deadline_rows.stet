// The office's deadlines, as Today and the Deadlines screen list them.
import time { Date, days_between }
import ../../src/deadline { Terms }
import ../../src/docket { Listing }
import ./words

pub view Listings(listings: [Listing], today: Date) {
  <ul class="card deadlines">
    for listing in listings key (listing.matter_id, listing.deadline.number) {
      terms = listing.deadline.terms
      <li>
        <div class="what">
          <p class="wording">{terms.words}</p>
          <small>
            <a href="/matters/{listing.matter_id}">{listing.label}</a>
            " · Next step: {listing.next.task} · {listing.owner} · "
            <span class="date">{words.date(listing.next.due, today)}</span>
          </small>
          if terms.due < listing.next.due { <ComesFirst/> }
        </div>
        <Countdown terms={terms} today={today}/>
      </li>
    }
  </ul>
}

pub view ComesFirst() {
  <small class="comes-first">"Comes before the next step."</small>
}

pub view Countdown(terms: Terms, today: Date) {
  live left = days_between(today, terms.due)

  <div class="when">
    <span class="date">{words.date(terms.due, today)}</span>
    <span class="badge" class.warning={0 <= @left <= terms.warning} class.danger={@left < 0}>
      {words.days_left(@left)}
    </span>
  </div>
}
