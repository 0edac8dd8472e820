// The limits as NOTES.md and README.md state them, for claims alone. They repeat the code's limits
// on purpose. If a claim used one of those, a slip in it would change the claim too.

pub const paths_in_transaction = 20_000
pub const groups_in_transaction = 100_000
pub const names_seen = 250_000
pub const rows_in_fetch = 1_000

// A FETCH is allowed while there's room for one more name, and then all its rows are remembered.
pub const names_after_last_fetch = names_seen + rows_in_fetch

// The transaction that's open by then may still be committed, or be in conflict, on every row.
pub const names_remembered = names_after_last_fetch + paths_in_transaction + groups_in_transaction

expect names_remembered == 371_000
