// A survey as it's saved.
import ../share/contents { Contents, Note }
import ../share/status { Status }

// `request` is what the designer asked for, if they sent the survey back.
pub data Review { designer_id: Text, at: Moment, request: Note = "" }

pub data Survey {
  contents: Contents,
  status: Status = :surveying,
  review: Review? = none,  // This is the latest. Only `status` says whether an approval stands.
  revision: Int = 1,  // This goes up with each change to `contents`, even one that undoes another.
  changed_at: Moment,
  obstacles_added: Int = 0,  // This numbers them, so that a removed one's number isn't reused.
}
