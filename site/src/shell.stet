// The frame around every screen that takes an account.
import avatar { Avatar }
import icons { Icon }
import router
import widgets/dialog
import widgets/toasts
import ../../src/account
import ./finder { Finder }
import ./layout { Layout }

pub view Shell(children: view()) in Layout {
  live me = await Server.account.me()
  live section = Text(router.segments().first() else "")
  var is_finding = false

  // Shows what the other person has done meanwhile.
  task live { await Server.follow_changes() }

  <div class="shell">
    <header>
      <a class="brand" href="/"><Icon name={icons.footprints}/>"Always a Next Step"</a>
      <nav>
        <a href="/" aria-current={if @section == "" { "page" }}>
          <Icon name={icons.calendar_check}/>"Today"
        </a>
        <a href="/matters" aria-current={if @section == "matters" { "page" }}>
          <Icon name={icons.folders}/>"Matters"
        </a>
        <a href="/deadlines" aria-current={if @section == "deadlines" { "page" }}>
          <Icon name={icons.calendar_clock}/>"Deadlines"
        </a>
        if @me.role is :lawyer {
          <a href="/office" aria-current={if @section == "office" { "page" }}>
            <Icon name={icons.users}/>"Office"
          </a>
        }
      </nav>
      <div class="row">
        <button class="ghost small" aria-label="Find a matter" on.click={@is_finding = true}>
          <Icon name={icons.search}/><span class="wide-only">"Find"</span>
        </button>
        <a class="me" href="/account" aria-label="Your account">
          <Avatar name={@me.name}/><span class="wide-only">{@me.name}</span>
        </a>
        <button class="ghost small" on.click={Server.sign_out("/")}>"Sign out"</button>
      </div>
    </header>
    <main class="flow">children()</main>
  </div>
  if @is_finding { <Finder on.close={@is_finding = false}/> }
  <dialog.ConfirmDialog/>
  <toasts.ToastList/>
}
