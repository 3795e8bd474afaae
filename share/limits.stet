// How many people can play in one town.
pub const min_players = 2
pub const max_players = 6

// A town's screen is sent all of its parades, so there can't be too many.
pub const max_parades = 20

// Turns can be skipped without end, so it's only sent a parade's latest. This is enough for the
// longest route, even if all but one of six players are skipped all the way.
pub const max_turns_shown = 200

// A festival's round has one parade for each player.
pub const max_rounds = 3
