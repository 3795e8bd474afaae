// How many people can play in one town.
pub const min_players = 2
pub const max_players = 6

// A town's screen is sent all of its parades, so there can't be too many.
pub const max_parades = 20
