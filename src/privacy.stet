// Proves that an adviser learns nothing of another's surveys. Nothing calls these functions. They
// call the real exports, so add a case here for each new one that reads or changes a survey.
import calls { Edit, Seen }
import server/backend { Tx, User }
import ../share/contents { Home }
import ../share/lengths { Length }
import ../share/measurements { Measurement }
import ../share/roof { Corner, Footprint, Kind, Obstacle, Outline }
import ../share/tallies { Tally }
import ../share/standard { Standard }
import ./access { PageNumber }
import ./account
import ./history
import ./measuring
import ./reviews { Request }
import ./roles { Role }
import ./standards
import ./state { State }
import ./surveys { Reason, Sheet }

// A refusal can give as much away as a reply.
type Outcome<T, E> = replied(T) | refused(E)

fn outcome<T, E>(call: fn() -> T fails E) -> Outcome<T, E> {
  :replied(call() catch refusal { return :refused(refusal) })
}

// ## Queries

// The two may differ in any way in other people's surveys and histories, even in which exist. This
// doesn't call access.stet, or a mistake there would change the rule along with the code.
spec fn differ_only_in_secrets(user: User, first: State, second: State) -> Bool {
  user.role < Role.designer.rank()
    and identical(first.names, second.names)
    and identical(first.current, second.current)
    and (every id: Text {
      if first.surveys.row(id)?.owner == user.id or second.surveys.row(id)?.owner == user.id {
        identical(first.surveys.row(id), second.surveys.row(id))
      }
    })
    and every key: (Text, Text) {
      if first.surveys.row(key.0)?.owner == user.id {
        identical(first.history.row(key), second.history.row(key))
      }
    }
}

pub fn a_survey_tells_nothing(user: User, first: State, second: State, id: Text) -> ProofOnly<Bool>
    fails nothing {
  proved require differ_only_in_secrets(user, first, second)
  claim result

  one = outcome(() => surveys.get(user, first, id))
  other = outcome(() => surveys.get(user, second, id))
  proof_only(identical(one, other))
}

pub fn a_history_tells_nothing(
  user: User,
  first: State,
  second: State,
  id: Text,
  page: PageNumber,
) -> ProofOnly<Bool> fails nothing {
  proved require differ_only_in_secrets(user, first, second)
  claim result

  proof if first.surveys.row(id)?.owner == user.id {
    same_members_sorted(first.history_keys_of(id), second.history_keys_of(id), (a, b) => a < b)
  }

  one = outcome(() => history.of_survey(user, first, id, page))
  other = outcome(() => history.of_survey(user, second, id, page))
  proof_only(identical(one, other))
}

pub fn the_list_tells_nothing(user: User, first: State, second: State) -> ProofOnly<Bool>
    fails nothing {
  proved require differ_only_in_secrets(user, first, second)
  claim result

  proof same_members_sorted(
    first.surveys_of(user.id),
    second.surveys_of(user.id),
    (a, b) => a.0 < b.0,
  )
  one = outcome(() => surveys.list(user, first))
  other = outcome(() => surveys.list(user, second))
  proof_only(identical(one, other))
}

pub fn the_other_queries_tell_nothing(user: User, first: State, second: State) -> ProofOnly<Bool>
    fails nothing {
  proved require differ_only_in_secrets(user, first, second)
  claim result

  one = outcome(() => (account.me(user, first), standards.current(user, first)))
  other = outcome(() => (account.me(user, second), standards.current(user, second)))
  proof_only(identical(one, other))
}

// ## Mutations

// Every mutation that names a survey, with its arguments.
pub type Attempt =
  | record_reading(id: Text, measurement: Measurement, reading: Length)
  | update_home(id: Text, change: Edit<Home>)
  | update_outline(id: Text, change: Edit<Outline>)
  | add_obstacle(id: Text, kind: Kind, corner: Seen<Corner>, footprint: Footprint)
  | update_obstacle(id: Text, number: Int, change: Edit<Footprint>)
  | remove_obstacle(id: Text, seen: Seen<Obstacle>)
  | put_back(id: Text, number: Int)
  | take_offer(seen: Seen<Sheet>, offer: Seen<Tally>)
  | submit(seen: Seen<Sheet>)
  | approve(seen: Seen<Sheet>)
  | send_back(seen: Seen<Sheet>, request: Request)
  | redraw(seen: Seen<Sheet>, shown: Seen<Standard?>)
  | hand_over(seen: Seen<Sheet>, adviser_id: Text)
  | delete(seen: Seen<Sheet>)
  | cancel(seen: Seen<Sheet>, reason: Reason)

// An attempt on someone else's survey is refused just as it would be if there were no such survey.
pub fn a_refusal_tells_nothing(
  user: User,
  edit db: State,
  edit without_it: State,
  edit tx: Tx,
  attempt: Attempt,
) -> ProofOnly<Bool> fails nothing {
  proved require user.role < Role.designer.rank()
  proved require db.surveys.row(attempt.survey_id())?.owner != user.id
  proved require without_it.surveys.row(attempt.survey_id()) is none
  claim result

  one = outcome(() => attempt.make(user, edit db, edit tx))
  other = outcome(() => attempt.make(user, edit without_it, edit tx))
  proof_only(one is :refused(_) and identical(one, other))
}

fn Attempt.survey_id(self) -> Text {
  match self {
    :record_reading(id, _, _) | :update_home(id, _) | :update_outline(id, _) => id
    :add_obstacle(id, _, _, _) | :update_obstacle(id, _, _) | :remove_obstacle(id, _) => id
    :put_back(id, _) => id
    :take_offer(seen, _) | :submit(seen) | :approve(seen) | :send_back(seen, _) => seen.value.id
    :redraw(seen, _) | :hand_over(seen, _) | :delete(seen) | :cancel(seen, _) => seen.value.id
  }
}

fn Attempt.make(self, user: User, edit db: State, edit tx: Tx) {
  match self {
    :record_reading(id, measurement, reading) =>
      measuring.record_reading(user, edit db, edit tx, id, measurement, reading)
    :update_home(id, change) => _ = measuring.update_home(user, edit db, edit tx, id, change)
    :update_outline(id, change) => _ = measuring.update_outline(user, edit db, edit tx, id, change)
    :add_obstacle(id, kind, corner, footprint) =>
      measuring.add_obstacle(user, edit db, edit tx, id, kind, corner, footprint)
    :update_obstacle(id, number, change) =>
      _ = measuring.update_obstacle(user, edit db, edit tx, id, number, change)
    :remove_obstacle(id, seen) => measuring.remove_obstacle(user, edit db, edit tx, id, seen)
    :put_back(id, number) => measuring.put_back(user, edit db, edit tx, id, number)
    :take_offer(seen, offer) => measuring.take_offer(user, edit db, edit tx, seen, offer)
    :submit(seen) => reviews.submit(user, edit db, edit tx, seen)
    :approve(seen) => reviews.approve(user, edit db, edit tx, seen)
    :send_back(seen, request) => reviews.send_back(user, edit db, edit tx, seen, request)
    :redraw(seen, shown) => standards.redraw(user, edit db, edit tx, seen, shown)
    :hand_over(seen, adviser_id) => surveys.hand_over(user, edit db, edit tx, seen, adviser_id)
    :delete(seen) => surveys.delete(user, edit db, seen)
    :cancel(seen, reason) => surveys.cancel(user, edit db, edit tx, seen, reason)
  }
}
