import ../share/trail { Post, Trail }

// A short trail, with two horses at space 2 and one at space 6.
pub fn sample_plan() -> Plan {
  posts: List<Post> = [Post { space: 2, horses: 2 }, Post { space: 6, horses: 1 }]
  Plan { title: "Mail run", trail: Trail { length: 10, posts }, clock: :easy }
}

// Ann is the host, and Bo has joined.
pub fn sample_race() -> Race {
  Race {
    host_id: "ann",
    code: "BCDF2345",
    plan: sample_plan(),
    entrants: [:person("ann"), :person("bo")],
    opened: Moment.epoch(),
  }
}
