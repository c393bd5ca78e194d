// A survey as it's saved.
import ../share/contents { Contents }

pub data Survey {
  contents: Contents,
  revision: Int = 1,  // This goes up with every change, even one that undoes the last.
  changed_at: Moment,
  obstacles_added: Int = 0,  // This numbers them, so that a removed one's number isn't reused.
}
