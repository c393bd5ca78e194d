// A survey as it's saved.
import ../share/contents { Contents }

pub data Survey {
  contents: Contents,
  revision: Int = 1,  // This goes up with every change, even one that undoes the last.
  changed_at: Moment,
}
