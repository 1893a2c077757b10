// Changes the ledger as `carry_out` does when each of its deletions succeeds.
pub fn record_as_deleted(edit known: Ledger, surveys: [Survey], doomed: Set<Text>) {
  record_all(edit known, surveys, doomed)
  known.forget(doomed)
}
