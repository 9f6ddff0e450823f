// What the host decides about a race.
import ./trail { Trail }

pub type Title = Text
  where not it.is_blank() and it.char_count() <= 60, "Name the race, in up to 60 characters."

// How long each turn may take.
pub table TurnClock | limit: Duration | label: Str {
  brisk             | 1m              | "1 minute"
  easy              | 10m             | "10 minutes"
  by_mail           | 24h             | "1 day"
}

// Whether strength rides on a boast.
pub table Boasts | label: Str {
  staked         | "Staked"
  just_talk      | "Just talk"
}

// The default is for races that were saved before there were stakes.
pub data Plan { title: Title, trail: Trail, clock: TurnClock, boasts: Boasts = :just_talk }
