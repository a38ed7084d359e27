// Signing in, which loads the page afresh at the same address.
import icons { Icon }
import ../../src/account
import ./layout { Field }

pub view SignInForm() {
  live is_server_new = Server.account.is_server_new()

  <div class="card stack sign-in">
    <hgroup>
      <Icon name={icons.footprints}/>
      <h1>"Always a Next Step"</h1>
      <p>"So that no open matter quietly drifts."</p>
    </hgroup>
    <form on.submit={await Server.account.sign_in(form)}>
      <Field label="Email" name="email" type="email" required autocomplete="username"/>
      <Field
        label="Password"
        name="password"
        type="password"
        required
        autocomplete="current-password"
      />
      <button class="primary">"Sign in"</button>
      // This loads a new page, so that SignInAgain doesn't stay over it.
      <a href="/forgot-password" rel="external">"Forgot your password?"</a>
    </form>
    if @is_server_new == true {
      <p class="alert">
        "Nobody has an account yet. To add the lawyer's, start the server with ADMIN_EMAIL and ADMIN_PASSWORD set."
      </p>
    } else {
      <small class="muted">"New here? Ask the lawyer to invite you."</small>
    }
  </div>
}

// For a session that ends while a screen is open. The same member signs in with no reload.
pub view SignInAgain() {
  // Escape does nothing, since there's no screen to go back to.
  <dialog aria-label="Sign in again" class="sign-in-again" on.cancel={}>
    <SignInForm/>

    // This follows the form so that it doesn't get the focus, where a typed space would press it.
    <div class="row">
      <p>"Your session has ended."</p>
      <button class="end" on.click={Nav.reload()}>"Leave this screen"</button>
    </div>
  </dialog>
}
