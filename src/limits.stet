// How much an account and a neighborhood may hold, since anyone can make an account.
pub const reports_per_account = 20_000  // over all neighborhoods
pub const neighborhoods_per_leader = 10
pub const reports_per_neighborhood = 50_000
pub const blocks_per_neighborhood = 500  // counting retired ones
pub const street_changes_per_block = 20
