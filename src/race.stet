// What's saved about a race. Its riders may see all of it.
import ../share/riders { most_riders }
import ../share/trail { Trail }

pub type Title = Text
  where not it.is_blank() and it.char_count() <= 60, "Name the race, in up to 60 characters."

// What the host decides.
pub data Plan { title: Title, trail: Trail }

pub type Entrant = person(id: Text)

pub data Race { host_id: Text, plan: Plan, entrants: List<Entrant>, opened: Moment }
  where entrants.size <= most_riders
