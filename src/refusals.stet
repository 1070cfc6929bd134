// The refusals that more than one rule or route gives. Migrations that have run include these
// words, so they can't be edited here.

pub const certified: Literal = "That production is certified, so it can't change."
pub const under_review: Literal = "That production is under review, so you can't change it."
pub const already_recorded: Literal = "That vendor's bill has already been recorded."
