// How a form tells the server what its person saw, so that a press can't act on a change unread.
// The server refuses a `Seen` that's out of date, and the ways differ in when the form catches up.
//
// - `calls.deciding_on` is the usual one, for deciding on something that the form only shows, as in
//   finishing a step, closing, reopening or striking out. The form follows a change at once, and
//   stops the next press to say so.
// - A plain `Seen.of` also follows a change at once, but stops nothing. It's for when the form's
//   draft already stops that press, as in changing a deadline, or when a change that has reached
//   the screen needn't stop it, as in inviting someone.
// - A *held* copy doesn't follow a change. It's for what was entered against one version, which is
//   the step once "Postpone or reassign" has been typed in, and each deadline that's ticked. The
//   server refuses the press, and only then does `renew_step` or `renew_ticks` catch up.
// - A take-back or an undo sends the matter's revision from when its question was asked. It never
//   catches up, since the latest change would then be another.
//
// A form for something that has no revision, such as the details, needs only its draft's `Edit`.
import ../../src/next_step { NextStep }
import ../../src/steps

// Returns the step as it is now, or none if it has gone. The screen's own queries wait while a save
// is under way, and may not have heard of a change, so this asks the server.
pub fn ask_again(shown: NextStep) -> NextStep? {
  latest = await Server.steps.latest(shown.matter_id, shown.step.number)
  if latest is :current(next) { next } else { none }
}
