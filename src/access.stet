// Who may do what. Queries and mutations get their rows from these functions, and don't test the
// user themselves.
import calls
import server/backend { User }
import server/private_rows { Private }
import ../share/status { Status }
import ./roles { Role }
import ./state { State }
import ./survey { Entry, Survey }

// An admin can do all that a designer can.
pub fn is_designer(user: User) -> Bool { user.role >= Role.designer.rank() }

pub fn check_may_set_standard(user: User) {
  if not is_designer(user) {
    fail calls.forbidden("Only a designer can set the standard.")
  }
}

// A copy of a survey, for a user who may see it.
pub data Opened { id: Text, adviser_id: Text, survey: Survey }

// This is the only way that a request can look inside a survey, as main.stet claims.
pub fn open(user: User, id: Str, stored: Private<Survey>) -> Opened? {
  claim (result is not none) == (stored.owner == user.id or user.role >= Role.designer.rank())

  reader = private_rows.read_as(if is_designer(user) { stored.owner } else { user.id })
  Opened { id, adviser_id: stored.owner, survey: try stored.read(reader) }
}

pub fn surveys(db: State, user: User) -> List<Opened> {
  spec visible = if is_designer(user) { db.surveys.entries() } else { db.surveys_of(user.id) }
  claim identical(result, visible.filter_map(((id, stored)) => open(user, id, stored)))

  rows = if is_designer(user) {
    db.surveys.all().to_list()
  } else {
    db.surveys.all_with_key(it => it.adviser, user.id).to_list()
  }

  proof same_members_sorted(rows, visible, (first, second) => first.0 < second.0)
  rows.filter_map(((id, stored)) => open(user, id, stored))
}

// Someone else's survey gets the same answer as one that doesn't exist.
pub fn survey(db: State, user: User, id: Str) -> Opened {
  missing = "That survey has been deleted, or isn't yours."
  stored = db.surveys.get(id) else fail calls.not_found(missing)
  open(user, id, stored) else fail calls.not_found(missing)
}

const entries_per_page = 50

pub type PageNumber = Size where it >= 1
pub data HistoryPage<T> { entries: List<T>, page_count: Size }

// Whoever may see a survey may see its history. The first page starts with the newest entry.
pub fn history(db: State, user: User, id: Str, page: PageNumber) -> HistoryPage<Entry> {
  claim if succeeds {
    db.surveys.row(id)?.owner == user.id or user.role >= Role.designer.rank()
  }

  reader = private_rows.read_as(survey(db, user, id).id)
  keys = history_keys(db, id)
  end = max(0, keys.size - (page - 1) * entries_per_page)
  rows = history_rows(db, keys[max(0, end - entries_per_page)..end])
  HistoryPage {
    entries: rows.filter_map(stored => copy stored.read(reader)).reversed(),
    page_count: keys.size.ceil_div(entries_per_page),
  }
}

// This lists them all, since a proof can't tell which rows a walk with a limit gives.
fn history_keys(db: State, id: Str) -> List<(Text, Text)> {
  claim identical(result, db.history_keys_of(id))

  keys = db.history.keys_in(:under(id))
  proof same_members_sorted(keys, db.history_keys_of(id), (first, second) => first < second)
  keys
}

fn history_rows(db: State, keys: [(Text, Text)]) -> List<Private<Entry>> {
  keys.map(key => db.history.get(key) else panic("the keys came from this table"))
}

pub type Action = change | delete | cancel | submit | approve | send_back | redraw | hand_over

// Returns the survey if `user` may do `action` to it. Otherwise the page shows why they may not.
pub fn survey_to(action: Action, db: State, user: User, id: Str) -> Opened {
  opened = survey(db, user, id)
  if refusal(action, db, user, opened) is some(reason) { fail calls.forbidden(reason) }
  opened
}

// The page offers just these.
pub fn allowed(db: State, user: User, opened: Opened) -> List<Action> {
  Action.all.filter(action => refusal(action, db, user, opened) is none)
}

fn refusal(action: Action, db: State, user: User, opened: Opened) -> Str? {
  wrong_person(action, is_own: opened.adviser_id == user.id, by_designer: is_designer(user))
    else wrong_time(action, opened.survey.status)
    else wrong_standard(action, is_current: db.current?.standard == opened.survey.contents.standard)
    else wrong_ending(action, was_approved: db.was_ever_approved(opened.id))
}

// In each table, the first row that matches wins. A designer who could hand over their own survey
// could then approve it.
table wrong_person(action: Action, is_own: Bool, by_designer: Bool) -> Str? {
  :change or :delete or :cancel or :submit | true  | _     => none
  :change or :delete or :cancel or :submit | false | _     => "Only this survey's adviser can do that."
  _                                        | _     | false => "Only a designer can do that."
  :approve or :send_back                   | true  | true  => "Another designer has to review your own survey."
  :hand_over                               | true  | true  => "Another designer has to hand over your survey."
  _                                        | _     | true  => none
}

table wrong_time(action: Action, status: Status) -> Str? {
  _                      | :canceled  => "This survey has been canceled, so nothing can change it."
  :submit or :approve    | :approved  => "This survey is already approved."
  :submit                | :in_review => "This survey is already in review."
  :approve or :send_back | :in_review => none
  :send_back             | :approved  => none
  :approve or :send_back | _          => "This survey is with its adviser, and not in review."
  _                      | _          => none
}

table wrong_standard(action: Action, is_current: Bool) -> Str? {
  :approve | false => "This survey is drawn with an older standard. Redraw it before you approve it."
  _        | _     => none
}

table wrong_ending(action: Action, was_approved: Bool) -> Str? {
  :delete | true  => "A survey that has been approved can't be deleted. Cancel it instead."
  :cancel | false => "A survey that was never approved can't be canceled. Delete it instead."
  _       | _     => none
}
