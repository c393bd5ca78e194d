// Where a survey has got to. A list shows them in this order, with those that are waiting first.
pub table Status | title: Str {
  in_review      | "In review"
  withdrawn      | "Approval withdrawn"
  sent_back      | "Sent back"
  surveying      | "Surveying"
  approved       | "Approved"
  canceled       | "Canceled"
}

pub fn Status.is_in_progress(self) -> Bool { self is not :approved | :canceled }
