// Proves that an adviser learns nothing of another's surveys. Nothing calls these functions. They
// call the real exports, so add a case here for each new one that reads or changes a survey.
import server/backend { User }
import ./account
import ./history
import ./roles { Role }
import ./standards
import ./state { State }
import ./surveys

// A refusal can give as much away as a reply.
type Outcome<T, E> = replied(T) | refused(E)

fn outcome<T, E>(call: fn() -> T fails E) -> Outcome<T, E> {
  :replied(call() catch refusal { return :refused(refusal) })
}

// The two may differ in any way in other people's surveys and histories, even in which exist. This
// doesn't call access.stet, or a mistake there would change the rule along with the code.
spec fn differ_only_in_secrets(user: User, first: State, second: State) -> Bool {
  user.role < Role.designer.rank()
    and identical(first.names, second.names)
    and identical(first.current, second.current)
    and (every id: Text {
      if first.surveys.row(id)?.owner == user.id or second.surveys.row(id)?.owner == user.id {
        identical(first.surveys.row(id), second.surveys.row(id))
      }
    })
    and every key: (Text, Text) {
      if first.surveys.row(key.0)?.owner == user.id {
        identical(first.history.row(key), second.history.row(key))
      }
    }
}

pub fn a_survey_tells_nothing(user: User, first: State, second: State, id: Text) -> ProofOnly<Bool>
    fails nothing {
  proved require differ_only_in_secrets(user, first, second)
  claim result

  one = outcome(() => surveys.get(user, first, id))
  other = outcome(() => surveys.get(user, second, id))
  proof_only(identical(one, other))
}

pub fn a_history_tells_nothing(user: User, first: State, second: State, id: Text) -> ProofOnly<Bool>
    fails nothing {
  proved require differ_only_in_secrets(user, first, second)
  claim result

  proof if first.surveys.row(id)?.owner == user.id {
    same_members_sorted(first.history_of(id), second.history_of(id), (a, b) => a.0 < b.0)
  }

  one = outcome(() => history.of_survey(user, first, id))
  other = outcome(() => history.of_survey(user, second, id))
  proof_only(identical(one, other))
}

pub fn the_list_tells_nothing(user: User, first: State, second: State) -> ProofOnly<Bool>
    fails nothing {
  proved require differ_only_in_secrets(user, first, second)
  claim result

  proof same_members_sorted(
    first.surveys_of(user.id),
    second.surveys_of(user.id),
    (a, b) => a.0 < b.0,
  )
  one = outcome(() => surveys.list(user, first))
  other = outcome(() => surveys.list(user, second))
  proof_only(identical(one, other))
}

pub fn the_other_queries_tell_nothing(user: User, first: State, second: State) -> ProofOnly<Bool>
    fails nothing {
  proved require differ_only_in_secrets(user, first, second)
  claim result

  one = outcome(() => (account.me(user, first), standards.current(user, first)))
  other = outcome(() => (account.me(user, second), standards.current(user, second)))
  proof_only(identical(one, other))
}
