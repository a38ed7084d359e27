// Tells a new request from a second press of the same one.
import page
import ../../share/attempt { Attempt }

// A form that adds something keeps one for as long as it's open.
pub fn fresh() -> Attempt { page.uuid() }

// A form or a button that changes `saved` also needs a new one whenever that has changed.
pub helper changing<T: Owned + Copy + Equal>(saved: T) {
  pub var current: Attempt = fresh()

  task renew {
    restart on saved

    @current = fresh()
  }
}
