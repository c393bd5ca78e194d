// A survey and its history, as they're saved.
import ../share/contents { Contents, Note }
import ../share/roof { Corner, Obstacle }
import ../share/status { Status }

// `request` is what the designer asked for, if they sent the survey back.
pub data Review { designer_id: Text, at: Moment, request: Note = "" }

// An obstacle as it was when it was removed. `corner` is the one that it was measured from, since
// the roof's can change once it has no obstacles.
pub data Removal { obstacle: Obstacle, corner: Corner }

pub const max_removals = 5

pub data Survey {
  contents: Contents,
  status: Status = :surveying,
  review: Review? = none,  // This is the latest. Only `status` says whether an approval stands.
  revision: Int = 1,  // This goes up with each change to `contents`, even one that undoes another.
  changed_at: Moment,
  obstacles_added: Int = 0,  // This numbers them, so that a removed one's number isn't reused.

  // The latest that haven't been put back, newest first. Nothing is drawn from these.
  removals: List<Removal> = [],
} where removals.size <= max_removals

pub fn Survey.removal(self, number: Int) -> Removal? {
  claim match result {
    some(found) => found.obstacle.number == number and @removals.has(found)
    none => @removals.all(it => it.obstacle.number != number)
  }

  @removals.first_where(it => it.obstacle.number == number)
}

// `withdrawn` is a change to a survey that was approved.
pub type Event =
  | started
  | changed
  | withdrawn
  | submitted
  | approved
  | sent_back
  | handed_over
  | canceled

// `certain` is the count of certain panels just after the event.
pub data Entry { event: Event, author_id: Text, at: Moment, details: List<Text>, certain: Int }
