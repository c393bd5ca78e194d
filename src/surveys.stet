// Starting, listing, reading, handing over, deleting and canceling surveys.
import calls { Seen }
import fields
import server/backend { Tx, User }
import ../share/contents { Address, Contents, Home }
import ../share/grid
import ../share/roof { Outline, Roof }
import ../share/standard { Standard }
import ../share/status { Status }
import ./access { Action, Opened }
import ./account
import ./changes
import ./saving
import ./state { State }
import ./survey { Removal, Survey }

pub data Summary {
  key id: Text,
  address: Text,
  adviser: Text,
  status: Status,
  certain: Int,
  doubtful: Int,
  changed_at: Moment,
}

pub Summary is fields.Fields

export query list(user: User, db: State) -> List<Summary> {
  access.surveys(db, user).map(opened => summary(db, opened))
}

fn summary(db: State, opened: Opened) -> Summary {
  Contents { home, roof, standard } = opened.survey.contents
  plan = grid.plan(roof, standard)
  Summary {
    id: opened.id,
    address: home.address,
    adviser: account.name_of(db, opened.adviser_id),
    status: opened.survey.status,
    certain: plan.certain.size,
    doubtful: plan.doubtful.size,
    changed_at: opened.survey.changed_at,
  }
}

// A survey as someone saw it when they decided on it. The decision is refused if any of this has
// changed since.
pub data Sheet {
  key id: Text,
  adviser_id: Text,
  revision: Int,
  contents: Contents,
  reviewed_at: Moment?,
}

pub fn Sheet.new(opened: Opened) -> Sheet {
  Sheet {
    id: opened.id,
    adviser_id: opened.adviser_id,
    revision: opened.survey.revision,
    contents: opened.survey.contents,
    reviewed_at: opened.survey.review?.at,
  }
}

// `seen` comes from the browser, so it's only compared. The saved row says what the user may do.
pub fn as_seen(action: Action, db: State, user: User, seen: Seen<Sheet>) -> Opened {
  opened = access.survey_to(action, db, user, seen.value.id)
  seen.check_unchanged(Sheet(opened))
  opened
}

pub data ShownReview { designer: Text, at: Moment, request: Text }

pub data ShownSurvey {
  sheet: Sheet,
  status: Status,
  review: ShownReview?,
  adviser: Text,
  allowed: List<Action>,
  next_obstacle: Int,
  removals: List<Removal>,
  newer_standard: Standard?,  // the current one, if the survey is drawn with another
}

export query get(user: User, db: State, id: Text) -> ShownSurvey {
  // The page draws from the saved roof, which is sent apart from the list of removed obstacles.
  claim if succeeds {
    db.saved(id) is some(survey)
      and result.sheet.contents == survey.contents
      and result.removals == survey.removals
  }

  opened = access.survey(db, user, id)
  current = db.current?.standard
  ShownSurvey {
    sheet: Sheet(opened),
    status: opened.survey.status,
    review: opened.survey.review.map(review => ShownReview {
      designer: account.name_of(db, review.designer_id),
      at: review.at,
      request: review.request,
    }),
    adviser: account.name_of(db, opened.adviser_id),
    allowed: access.allowed(db, user, opened),
    next_obstacle: opened.survey.obstacles_added + 1,
    removals: opened.survey.removals,
    newer_standard: if current != opened.survey.contents.standard { current } else { none },
  }
}

// Returns the new survey's id.
export mutation start(
  user: User,
  edit db: State,
  edit tx: Tx,
  address: Address,
  outline: Outline,
) -> Text {
  // It saves the address and the roof that were sent.
  claim if succeeds {
    db.saved(result) is some(survey)
      and survey.contents.home == Home { address }
      and survey.contents.roof == Roof { outline }
  }

  claim if succeeds { outline.shift_along == 0 and outline.shift_up == 0 }

  if outline.shift_along != 0 or outline.shift_up != 0 {
    fail calls.invalid("A survey starts with shifts of 0. Set them once it has started.")
  }

  standard = db.current?.standard
    else fail calls.invalid("A designer has to set the panel standard before a survey can start.")

  id = tx.new_id()
  if db.surveys.has(id) { panic("a new id is never in use") }

  contents = Contents { home: Home { address }, roof: Roof { outline }, standard }
  opened = Opened { id, adviser_id: user.id, survey: Survey { contents, changed_at: tx.now } }
  saving.save(edit db, edit tx, opened, :started, changes.at_start(contents))
  id
}

export mutation hand_over(
  user: User,
  edit db: State,
  edit tx: Tx,
  seen: Seen<Sheet>,
  adviser_id: Text,
) {
  opened = as_seen(:hand_over, db, user, seen)
  can_sign_in =
    tx.members.get(adviser_id) is some(member) and not member.disabled and not member.invited
  if not can_sign_in {
    fail calls.invalid("That person can't sign in, so choose another.", field: "adviser_id")
  }

  detail = "Adviser: {account.name_of(db, opened.adviser_id)} → {account.name_of(db, adviser_id)}"
  saving.save(edit db, edit tx, Opened { ..opened, adviser_id }, :handed_over, [detail])
}

export mutation delete(user: User, edit db: State, seen: Seen<Sheet>) {
  opened = as_seen(:delete, db, user, seen)
  db.surveys.remove(opened.id)
  _ = db.history.remove_range(:under(opened.id))
}

pub type Reason = Text
  where not it.is_blank() and it.char_count() <= 1_000, "Give a reason, in up to 1,000 characters."

// This takes the place of deleting, for a survey that has ever been approved.
export mutation cancel(user: User, edit db: State, edit tx: Tx, seen: Seen<Sheet>, reason: Reason) {
  var opened = as_seen(:cancel, db, user, seen)
  opened.survey.status = :canceled
  saving.save(edit db, edit tx, opened, :canceled, ["“{reason}”"])
}
