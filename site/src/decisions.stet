// Stops a press once. If what someone is deciding on changes under them, their next press is
// refused and says why, and the one after that goes through.
//
// A button gets its `Seen` from `deciding_on`. A redraw's standard and a new obstacle's corner each
// have a helper of their own, which says why. Each counts changes from when its view appears.
import calls { CallError, Seen }
import editing { Draft }
import notices
import ../../share/lengths { Range }
import ../../share/roof { Corner }
import ../../share/standard { Standard }
import ./sign_in

// Use this in place of `calls.deciding_on`, which takes whatever comes with the answer to a sign-in
// for the person's own change.
pub helper deciding_on<T: Owned + Copy + Equal>(shown: T) {
  // What they last saw, if that changed while they were signed out and they haven't been told. It's
  // sent in place of `shown`, so the server refuses it.
  var outdated: T? = none
  var is_sent = false
  live decision = calls.deciding_on(@outdated else shown)

  // Call this as the press is sent, and not before a question that they may back out of.
  pub fn seen() -> Seen<T> {
    @is_sent = @outdated is not none
    @decision.seen
  }

  task notice_change_while_signed_out {
    restart on sign_in.is_signing_in

    if sign_in.is_signing_in {
      if @outdated is none { @outdated = shown }
    } else if @outdated == shown {
      @outdated = none
    }
  }

  // A press that fails for any other reason hasn't told them. Watching the page's notices saves
  // each button from catching its own refusal.
  task use_up_stop {
    run while @is_sent and notices.all.any(it => it.kind is :changed_elsewhere)

    @outdated = none
    @is_sent = false
  }
}

// For the standard that a redraw would use. This differs from `deciding_on` in three ways:
// - Every change counts, even the one that brings the button, which `deciding_on` would let pass.
//   Nobody sets the standard from a survey's screen, so a sign-in needs no special care.
// - The server does the stopping, since its refusal says that it was the standard that changed.
//   It's sent none and not the old sizes, which it would accept if the change had been undone.
// - Only a redraw's own refusal uses up the stop, since another button's isn't about the standard.
pub helper deciding_on_standard(current: Standard) {
  var latest = current
  var is_stop_due = false
  var is_just_refused = false

  pub fn seen() -> Seen<Standard?> {
    // allow(unchecked-edit): `is_stop_due` counts each change that a refresh brings.
    Seen.of(if @is_stop_due { none } else { some(@latest) })
  }

  // A refusal for a change to the survey counts too, so that two changes don't make two stops.
  pub fn note_failure(error: CallError) {
    if error.code == "changed_elsewhere" { @is_just_refused = true }
  }

  // A refusal can bring the new standard along with it, which `note_failure` is too early to see.
  task follow_standard {
    restart on current, @is_just_refused

    @is_stop_due = not @is_just_refused and (@is_stop_due or current != @latest)
    @latest = current
    @is_just_refused = false
  }
}

// For the corner that a new obstacle is measured from, where `across` is its distance from the
// side. The stop is the usual one. But it ends with a press, and that doesn't mend a distance that
// was typed for the other corner, so the drawing and the warning each go by something that lasts.
pub helper deciding_on_corner(corner: Corner, across: Draft<Range>) {
  live decision = deciding_on(corner)
  var opened_with = corner
  var typed_for = corner

  // Otherwise the obstacle would be drawn on the wrong side of the roof.
  pub live may_draw: Bool = @typed_for == corner

  // This outlasts retyping, since they may be typing a distance that they took before the change.
  pub live needs_warning: Bool = corner != @opened_with or not @may_draw

  pub fn seen() -> Seen<Corner> { @decision.seen() }

  task notice_typing {
    restart on across

    @typed_for = corner
  }
}
