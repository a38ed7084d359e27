// What the lawyer has still to do to set up the office. Only she may ask for that.
import ../../src/office

pub view SetupBanner() {
  live left = Server.office.setup_left()

  if @left is some(chores) and not chores.is_empty() {
    <div class="alert setup">
      <div>
        <p>"To finish setting up:"</p>
        <ul>
          for chore in chores {
            <li>
              match chore {
                :set_time_zone => {
                  <a href="/office">"set the office's time zone"</a>
                  ", since days are counted in UTC until you do"
                }
                :invite_assistant => <a href="/office">"invite your assistant"</a>
                :enter_name => <a href="/account">"enter your own name"</a>
              }
            </li>
          }
        </ul>
      </div>
    </div>
  }
}
