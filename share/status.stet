// Where a survey has got to.
pub table Status | title: Str {
  in_review      | "In review"
  withdrawn      | "Approval withdrawn"
  sent_back      | "Sent back"
  surveying      | "Surveying"
  approved       | "Approved"
}
