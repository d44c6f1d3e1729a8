// The codes of the refusals that the page answers by itself.

// The order would repeat one that its caller hasn't been shown.
pub const already_ordered = "already_ordered"
