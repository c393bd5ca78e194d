// What the server saves, and its rules. Rows are held in memory, and each change is
// synced to a log on disk before the reply is sent.
import server/members
import server/private_rows { Private }
import server/saved_state
import server/store
import ../share/standard { Standard }
import ./roles { Role }
import ./rules
import ./survey { Entry, Survey }

// A form shows the message that follows each `where`.
pub type UserName = Text
  where not it.is_blank() and it.char_count() <= 100, "Enter a name of up to 100 characters."

pub data SavedStandard { standard: Standard, designer_id: Text, set_at: Moment }

pub data SurveyIndexes { adviser: store.Index<Text> }

pub SurveyIndexes is store.Indexes<Text, Private<Survey>> {
  fn add_keys(edit self, _id: Text, stored: Private<Survey>) { @adviser.add(stored.owner) }
}

// `approvals` is by the survey's id. Only the history remembers an approval that has ended.
pub data HistoryIndexes { approvals: store.Index<Text> }

pub HistoryIndexes is store.Indexes<(Text, Text), Private<Entry>> {
  fn add_keys(edit self, key: (Text, Text), stored: Private<Entry>) {
    if stored.read_for_index(@approvals).event is :approved { @approvals.add(key.0) }
  }
}

pub type State {
  // By user id. Show these to others, and not email addresses.
  pub names: store.Table<Text, UserName> = store.Table(),
  pub current: SavedStandard? = none,  // the company's standard, once a designer has set one

  // By id. A row's owner is the survey's adviser.
  pub surveys: store.Table<Text, Private<Survey>, store.InMemory, SurveyIndexes> = store.Table(),

  // By the survey's id and then the entry's. A row's owner is the survey's id.
  pub history: store.Table<(Text, Text), Private<Entry>, store.InMemory, HistoryIndexes> =
    store.Table(),
}

pub State is store.Tables

pub const database = saved_state.Database<State>.new()

// Users sign in with an email address that they've shown is theirs. Their session is in a cookie.
pub const store_options: saved_state.Options = saved_state.Options {
  members: members.Options {
    token_transport: :cookie,
    names: :confirmed_emails,
    // So that an admin who leaves can be removed by another. Any admin can then demote or disable
    // the rest, so say that in your README.
    top_role: Role.admin.rank(),
  },
}

pub State is saved_state.Stored {
  keeps_members = true
  keeps_jobs = true
  staff_role = Role.designer.rank()  // The lowest rank for an export that takes `Staff`.

  // This runs after every change, whichever mutation or job made it. If a rule is broken,
  // nothing is saved.
  fn rules(before: State, after: State, edit tx: saved_state.Tx) {
    // A new table won't compile until it's listed here, so that it isn't left without a rule.
    State { names: _, current: _, surveys: _, history: _ } = after

    tx.guard_rule(
      "only a designer sets someone else's name",
      rules.may_set_names(before, after, tx),
    )

    // For each of the rest, `stet prove` also shows that no mutation can break it.
    kept_standard =
      tx.keeps_rule("only a designer sets the standard", rules.may_set_standard(before, after, tx))
    proved require kept_standard

    kept_drawing = tx.keeps_rule(
      "a survey starts on the current standard, and only a designer redraws it",
      rules.follows_standard(before, after, tx),
    )
    proved require kept_drawing

    kept_count = tx.keeps_rule(
      "measuring a roof never changes its standard",
      rules.measures_on_same_standard(before, after),
    )
    proved require kept_count

    kept_advisers = tx.keeps_rule(
      "only its adviser starts, measures or deletes a survey",
      rules.respects_advisers(before, after, tx),
    )
    proved require kept_advisers

    kept_numbers =
      tx.keeps_rule("an obstacle's number is never reused", rules.reuses_no_number(before, after))
    proved require kept_numbers

    kept_removals = tx.keeps_rule(
      "an obstacle is only listed as it's removed, and just as it was",
      rules.lists_only_removed(before, after),
    )
    proved require kept_removals

    kept_corner = tx.keeps_rule(
      "an obstacle stays measured from the same corner",
      rules.keeps_obstacles_corner(before, after),
    )
    proved require kept_corner

    kept_submitters = tx.keeps_rule(
      "only its adviser sends a survey for review",
      rules.may_submit(before, after, tx),
    )
    proved require kept_submitters

    kept_order = tx.keeps_rule(
      "a survey is only reviewed once it's been sent for review",
      rules.reviews_only_submitted(before, after),
    )
    proved require kept_order

    kept_senders = tx.keeps_rule(
      "only a designer sends a survey back, and never their own",
      rules.may_review(:sent_back, before, after, tx),
    )
    proved require kept_senders

    kept_approvers = tx.keeps_rule(
      "only a designer approves, and never their own survey",
      rules.may_review(:approved, before, after, tx),
    )
    proved require kept_approvers

    kept_approvals = tx.keeps_rule(
      "any change withdraws an approval",
      rules.approves_nothing_changed(before, after),
    )
    proved require kept_approvals

    kept_current = tx.keeps_rule(
      "an approval is only given on the current standard",
      rules.approves_on_current_standard(before, after),
    )
    proved require kept_current

    kept_cancelers = tx.keeps_rule(
      "only its adviser cancels a survey, as it stands, and only one that has been approved",
      rules.may_cancel(before, after, tx),
    )
    proved require kept_cancelers

    kept_canceled =
      tx.keeps_rule("nothing changes a canceled survey", rules.leaves_canceled_alone(before, after))
    proved require kept_canceled

    kept_record =
      tx.keeps_rule("every change is in the survey's history", rules.is_recorded(before, after))
    proved require kept_record

    kept_history =
      tx.keeps_rule("nobody rewrites a survey's history", rules.keeps_history(before, after))
    proved require kept_history

    kept_on_record = tx.keeps_rule(
      "a survey that's given an approval has one in its history",
      rules.records_approvals(before, after),
    )
    proved require kept_on_record

    kept_for_good =
      tx.keeps_rule("an approval is never erased", rules.erases_no_approval(before, after))
    proved require kept_for_good
  }

  // This runs after every change too, and a new release doesn't start on rows that break it.
  fn invariants(before: State, after: State, edit checks: saved_state.Checks) {
    kept_distinct = checks.keeps_rule(
      "no two obstacles on a roof share a number",
      rules.keeps_numbers_distinct(before, after),
    )
    proved require kept_distinct
  }
}

// These two are for the rules and for proofs. A claim in main.stet keeps exports from calling them.
pub fn inside(row: Private<Survey>?) -> Survey? {
  stored = try row
  copy stored.read(private_rows.read_as(stored.owner))
}

pub fn is_approval(stored: Private<Entry>) -> Bool {
  stored.read(private_rows.read_as(stored.owner))?.event == :approved
}

pub fn State.was_ever_approved(self, survey_id: Str) -> Bool {
  claim result == any key: (Text, Text) {
    key.0 == survey_id and @history.row(key) is some(entry) and is_approval(entry)
  }

  @history.count_by(it => it.approvals, survey_id) > 0
}

// Claims read a saved survey through this, and not through access.stet, whose code they check.
pub spec fn State.saved(self, id: Text) -> Survey? { inside(@surveys.row(id)) }

pub spec fn State.surveys_of(self, adviser_id: Str) -> [(Text, Private<Survey>)] {
  @surveys.entries().filter(((_, stored)) => stored.owner == adviser_id)
}

pub spec fn State.history_keys_of(self, survey_id: Str) -> [(Text, Text)] {
  @history.entries().map(((key, _)) => key).filter(key => key.0 == survey_id)
}
