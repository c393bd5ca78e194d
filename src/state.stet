// What the server saves, and the rules that it follows. Rows are held in memory, and each change is
// synced to a log on disk before the reply is sent.
import server/members
import server/private_rows { Private }
import server/saved_state
import server/store
import ../share/standard { Standard }
import ./roles { Role }
import ./survey { Entry, Survey }

// A form shows the message that follows each `where`.
pub type UserName = Text
  where not it.is_blank() and it.char_count() <= 100, "Enter a name of up to 100 characters."

pub data SavedStandard { standard: Standard, designer_id: Text, set_at: Moment }

pub data SurveyIndexes { adviser: store.Index<Text> }

pub SurveyIndexes is store.Indexes<Text, Private<Survey>> {
  fn add_keys(edit self, _id: Text, stored: Private<Survey>) { @adviser.add(stored.owner) }
}

pub type State {
  // By user id. Show these to others, and not email addresses.
  pub names: store.Table<Text, UserName> = store.Table(),
  pub current: SavedStandard? = none,

  // By id. A row's owner is the survey's adviser.
  pub surveys: store.Table<Text, Private<Survey>, store.InMemory, SurveyIndexes> = store.Table(),

  // By the survey's id and then the entry's. A row's owner is the survey's id.
  pub history: store.Table<(Text, Text), Private<Entry>> = store.Table(),
}

pub State is store.Tables

pub const database = saved_state.Database<State>.new()

// Users sign in with an email address that they've shown is theirs. Their session is in a cookie.
pub const store_options: saved_state.Options = saved_state.Options {
  members: members.Options {
    token_transport: :cookie,
    names: :confirmed_emails,
    // So that an admin who leaves can be removed by another. Any admin can then demote or disable
    // the rest, so say that in your README.
    top_role: Role.admin.rank(),
  },
}

pub State is saved_state.Stored {
  keeps_members = true
  keeps_jobs = true
  staff_role = Role.designer.rank()  // The lowest rank for an export that takes `Staff`.

  // This runs after every change, whichever mutation, job or sign-up made it. If a rule is broken,
  // nothing is saved. state.tests tries to break each one.
  fn rules(before: State, after: State, edit tx: saved_state.Tx) {
    State { names, current, surveys, history } = after

    only_own_name = names.all_changes(before.names, (member_id, _, _) => member_id == tx.user_id)
    tx.guard_rule(
      "only a designer can set someone else's name",
      only_own_name or is_by_designer(tx),
    )

    only_designers_set =
      current == before.current or (is_by_designer(tx) and current?.designer_id == tx.user_id)
    kept_standards = tx.keeps_rule("only a designer sets the standard", only_designers_set)
    proved require kept_standards

    only_advisers_measure =
      surveys.all_changes(before.surveys, (_, was, now) => respects_adviser(was, now, tx))
    kept_advisers =
      tx.keeps_rule("only its adviser starts, measures or deletes a survey", only_advisers_measure)
    proved require kept_advisers

    only_designers_approve =
      surveys.all_changes(before.surveys, (_, was, now) => is_rightly_approved(was, now, tx))
    kept_approvers =
      tx.keeps_rule("only a designer approves, and never their own survey", only_designers_approve)
    proved require kept_approvers

    approvals_are_current = surveys.all_changes(before.surveys, (_, was, now) => {
      inside(now)?.status != :approved or inside(now)?.contents == inside(was)?.contents
    })

    kept_approvals = tx.keeps_rule("any change withdraws an approval", approvals_are_current)
    proved require kept_approvals

    is_recorded = surveys.all_changes(before.surveys, (id, _, now) => {
      entries = history.count_under(id)
      if now is none { entries == 0 } else { entries > before.history.count_under(id) }
    })

    kept_record = tx.keeps_rule("every change is in the survey's history", is_recorded)
    proved require kept_record

    is_not_rewritten =
      history.all_changes(before.history, (key, was, _) => was is none or not surveys.has(key.0))
    kept_history = tx.keeps_rule("nobody rewrites a survey's history", is_not_rewritten)
    proved require kept_history

    uses_standard = surveys.all_changes(before.surveys, (_, was, now) => {
      standard = inside(now)?.contents.standard else return true
      standard == inside(was)?.contents.standard
        or (standard == current?.standard and (was is none or is_by_designer(tx)))
    })

    tx.guard_rule(
      "a survey starts on the current standard, and only a designer redraws it",
      uses_standard,
    )
  }
}

// In the rules below, `was` is none for a new survey, and `now` is none for a deleted one.

fn respects_adviser(was: Private<Survey>?, now: Private<Survey>?, tx: saved_state.Tx) -> Bool {
  if (was?.owner else now?.owner) == tx.user_id { return now is none or now?.owner == tx.user_id }

  // A designer can review, redraw or hand over someone else's survey.
  before = inside(was)?.contents else return false
  after = inside(now)?.contents else return false
  is_by_designer(tx) and before.home == after.home and before.roof == after.roof
}

fn is_rightly_approved(was: Private<Survey>?, now: Private<Survey>?, tx: saved_state.Tx) -> Bool {
  (before, after) = (inside(was), inside(now))
  if after?.status != :approved { return true }
  if before?.status == :approved and before?.review == after?.review { return true }

  is_own = was?.owner == tx.user_id or now?.owner == tx.user_id
  is_by_designer(tx) and not is_own and after?.review?.designer_id == tx.user_id
}

fn is_by_designer(tx: saved_state.Tx) -> Bool { tx.role >= Role.designer.rank() }

// This is for the rules and for proofs. A claim in main.stet keeps any export from calling it.
pub fn inside(row: Private<Survey>?) -> Survey? {
  stored = try row
  copy stored.read(private_rows.read_as(stored.owner))
}
