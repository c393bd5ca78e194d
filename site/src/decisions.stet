// Stops a decision once if what it's about has changed, even while the person was signed out.
import calls { Seen }
import notices
import ./sign_in

// Use this in place of `calls.deciding_on`, which takes whatever comes with the answer to a sign-in
// for the person's own change.
pub helper deciding_on<T: Owned + Copy + Equal>(shown: T) {
  // What they last saw, if that changed while they were signed out and they haven't been told. It's
  // sent in place of `shown`, so the server refuses it.
  var outdated: T? = none
  var is_sent = false
  live decision = calls.deciding_on(@outdated else shown)

  pub fn seen() -> Seen<T> {
    @is_sent = @outdated is not none
    @decision.seen
  }

  task remember {
    restart on sign_in.is_signing_in

    if sign_in.is_signing_in {
      if @outdated is none { @outdated = shown }
    } else if @outdated == shown {
      @outdated = none
    }
  }

  // A press that fails for any other reason hasn't told them.
  task forget {
    run while @is_sent and notices.all.any(it => it.kind is :changed_elsewhere)

    @outdated = none
    @is_sent = false
  }
}
