// Asks before a half-filled form is left. The page only brings typing back after some moves, and
// a choice that has been tapped looks much like one that has been saved.
import form_state
import router
import widgets/dialog

// A screen's form takes this id to be looked after.
pub const form_id = "unsaved"

const question = "Leave without saving?"

// Code has to await this before it closes the form or moves elsewhere, unless it's a Cancel.
pub fn may_leave() -> Bool {
  not form_state.is_dirty(form_id)
    or await dialog.confirm(
      question,
      "What you've entered hasn't been saved yet.",
      accept: "Leave it",
      decline: "Go back to it",
      is_destructive: true,
    )
}

// Asks at a link, Back, a reload or a sign-out.
pub view LeavingGuard() {
  live leaving = router.hold_before_leaving(form_state.is_dirty(form_id), question)

  task ask {
    run while @leaving.is_held

    if await may_leave() { @leaving.go_on() } else { @leaving.cancel() }
  }
}
