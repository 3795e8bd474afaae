// How many people can play in one town.
pub const min_players = 2
pub const max_players = 6
