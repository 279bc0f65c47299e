// The databases that older versions of the server left, as the migrations that they had run. New
// migrations go at the end of the list, so these counts never change.
import server/db { Schema }

pub const before_rules: List<db.Step> = Migrations.steps[..7]
pub const before_match_keys: List<db.Step> = Migrations.steps[..16]
pub const before_dates: List<db.Step> = Migrations.steps[..17]

// Amendments and the order of terms needed no migration, so this is from before those too.
pub const before_clearing_admin_token: List<db.Step> = Migrations.steps[..25]
