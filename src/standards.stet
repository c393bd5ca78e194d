// The company's standard, which everyone may read and only a designer may set.
import calls { Edit }
import server/backend { Tx, User }
import ../share/standard { Standard, suggested }
import ./access
import ./account
import ./state { SavedStandard, State }

pub data Signature { name: Text, at: Moment }

// Until a designer has set a standard, `set_by` is none, and `standard` is only a suggestion.
pub data CurrentStandard { standard: Standard, set_by: Signature? }

export query current(_: User, db: State) -> CurrentStandard {
  saved = db.newest_standard() else return CurrentStandard { standard: suggested, set_by: none }
  set_by = Signature { name: account.name_of(db, saved.designer_id), at: saved.set_at }
  CurrentStandard { standard: saved.standard, set_by }
}

export mutation set(user: User, edit db: State, edit tx: Tx, change: Edit<Standard>) -> Standard {
  access.check_may_set_standard(user)
  before = db.newest_standard()?.standard
  standard = change.over(before else suggested)
  if before != standard {
    saved = SavedStandard { standard, designer_id: user.id, set_at: tx.now }
    db.standards.insert(tx.new_id(), saved)
  }

  standard
}
