// The trail that a host lays out. Riders start on space 0, and the last space is the finish.

pub const shortest_trail = 10
pub const longest_trail = 40
pub const most_posts = 8
pub const most_stalls = 3

pub type Space = Int where 0 <= it <= longest_trail
pub type Length = Int where shortest_trail <= it <= longest_trail, "Choose 10 to 40 spaces."
pub type StallCount = Int where 1 <= it <= most_stalls, "Keep 1 to 3 horses at a post."

pub data Post { key space: Space, horses: StallCount }

pub data Trail { length: Length, posts: List<Post> }
  where is_laid_out(length, posts), "Put 1 to 8 posts between the start and the finish."

// The posts have to be in order, so no two share a space.
pub fn is_laid_out(length: Int, posts: [Post]) -> Bool {
  1 <= posts.size <= most_posts
    and posts.all(post => 0 < post.space < length)
    and every i in 1..posts.size { posts[i - 1].space < posts[i].space }
}

pub fn Trail.has_post_at(self, space: Int) -> Bool { @posts.any(post => post.space == space) }

// Ready-made trails, which have a post at every fifth space.
pub table Route | title: Str  | length: Length {
  sprint        | "Sprint"    | 14
  mail_run      | "Mail run"  | 24
  long_haul     | "Long haul" | 39
}

// A post with one horse forces a rider to trust whoever is ahead, which suits a short race. In a
// long one it lets the leader take every fresh horse, and never be caught.
pub fn Route.trail(self) -> Trail {
  posts = List.filled_by(@length / 5, i => Post {
    space: 5 * (i + 1),
    horses: if self is :sprint and i == 1 { 1 } else { 2 },
  })

  Trail { length: @length, posts }
}
