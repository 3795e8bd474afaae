// How long a player has to themselves, before the others may skip their turn.

pub table Pace | label: Str  | turn_time: Duration | turn_time_text: Str {
  brisk        | "Brisk"     | 1m                  | "a minute"
  leisurely    | "Leisurely" | 24h                 | "a day"
}
