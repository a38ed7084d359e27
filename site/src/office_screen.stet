// The lawyer's settings for the office. Anyone else's query is refused, and they get the error
// page.
import avatar { Avatar }
import calls
import widgets/dialog
import widgets/toasts
import ../../src/invitations { Tally }
import ../../src/office
import ../../src/people { Account }
import ../../src/roles { Role }
import ./attempts
import ./layout { Field }
import ./shell { Shell }
import ./time_zone_form { TimeZoneForm }

view OfficeScreen() at "/office" in Shell {
  live people = await Server.people.list()
  live time_zone = await Server.office.time_zone()
  live time_zones = await Server.office.time_zones()

  <title>"Office"</title>
  <header><h1>"Office"</h1></header>
  <div class="columns roomy">
    <section class="wide">
      <h2>"People"</h2>
      <ul class="list people">
        for account in @people.accounts { <AccountRow account={account}/> }
      </ul>
      <h2>"Calendar"</h2>
      <TimeZoneForm saved={@time_zone} names={@time_zones}/>
    </section>
    <section>
      <h2>"Invite someone"</h2>
      <InvitationForm tally={@people.tally}/>
    </section>
  </div>
}

view AccountRow(account: Account) {
  <li tabindex="-1">
    <Avatar name={account.name}/>
    <div>{account.name}<small>"{account.role.title} · {account.email}"</small></div>
    if account.is_invited { <span class="badge">"Invited"</span> }
    if account.is_disabled { <span class="badge">"No access"</span> }
    if account.may_change {
      <div class="row actions">
        if not account.is_disabled { <RoleButton account={account}/> }
        <AccessButton account={account}/>
      </div>
    }
  </li>
}

view RoleButton(account: Account) {
  live decision = calls.deciding_on(account.revision)
  live other: Role = if account.role is :lawyer { :assistant } else { :lawyer }
  live change = "Make {account.name} {if @other is :lawyer { "a lawyer" } else { "an assistant" }}"

  <button
    class="small ghost"
    aria-label={@change}
    on.click={
      role = copy @other
      if await dialog.confirm("{@change}?", detail: lawyers_powers, accept: "Change role") {
        await Server.people.set_role(account.id, @decision.seen, role)
      }
    }
  >
    "Make {@other.name}"
  </button>
}

const lawyers_powers = "A lawyer can close matters, and end anyone else's access, including yours."

view AccessButton(account: Account) {
  live decision = calls.deciding_on(account.revision)
  live attempt = attempts.changing(account.revision)

  fn agrees(question: Str, accept: Str) -> Bool {
    await dialog.confirm(
      question,
      detail: "Any steps of theirs will become yours.",
      accept: accept,
      is_destructive: true,
    )
  }

  if account.is_invited {
    <button
      class="small"
      aria-label="Withdraw {account.name}'s invitation"
      on.click={
        if await agrees("Withdraw {account.name}'s invitation?", "Withdraw invitation") {
          await Server.people.withdraw(account.id)
        }
      }
    >
      "Withdraw"
    </button>
  } else if account.is_disabled {
    <button
      class="small"
      aria-label="Restore {account.name}'s access"
      on.click={await Server.people.enable(account.id, @decision.seen)}
    >
      "Restore access"
    </button>
  } else {
    <button
      class="small"
      aria-label="End {account.name}'s access"
      on.click={
        if await agrees("End {account.name}'s access?", "End access") {
          await Server.people.disable(account.id, _attempt: @attempt.current)
        }
      }
    >
      "End access…"
    </button>
  }
}

view InvitationForm(tally: Tally) {
  <form
    on.submit={
      // allow(unchecked-edit): a screen that shows the latest list is up to date.
      await Server.invitations.send(calls.Seen.of(tally), form)
      form.reset()
      toasts.show("The invitation is on its way.", kind: :success)
    }
  >
    <Field label="Their name" name="name" required autocomplete="off"/>
    <Field label="Their email" name="email" type="email" required autocomplete="off"/>
    <label>
      "Their role"
      <select name="role">
        for role in Role.all { <option value={role}>{role.title}</option> }
      </select>
    </label>
    <p class="hint">"Everyone sees every matter. {lawyers_powers}"</p>
    <button class="primary">"Invite"</button>
  </form>
}
