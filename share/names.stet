// What the horses and the posts are called.
import ./horses { Horse, herd_size }
import ./trail { Trail, most_posts }

const horse_names: [Str] = [
  "Biscuit", "Thunder", "Clementine", "Old Smoke", "Pepper", "Duchess", "Tumbleweed", "Molasses",
  "Comet", "Buttons", "Whiskey", "Juniper", "Bandit", "Marigold", "Flapjack", "Ghost", "Domino",
  "Sundance", "Pickles", "Rattler", "Maple", "Governor", "Cricket", "Nutmeg", "Lightning", "Dolly",
  "Copper", "Sagebrush", "Turnip", "Second Class",
]

const post_names: [Str] = [
  "Dry Gulch", "Cold Spring", "Fort Fib", "Buzzard Rock", "Tall Tale", "Salt Wells", "Coyote Flat",
  "Last Chance",
]

expect Set.of(horse_names.map(name => Text(name))).size == herd_size
expect post_names.size == most_posts

pub fn horse(number: Horse) -> Text { horse_names[number] }

// The name of the post on this space, if there is one.
pub fn post(trail: Trail, space: Int) -> Text? {
  post_names[try trail.posts.find_where(it => it.space == space)]
}

// Fits after "to" or "at".
pub fn place(trail: Trail, space: Int) -> Text {
  if space == 0 { return "the start" }
  if space == trail.length { return "the finish" }
  post(trail, space) else "space {space}"
}
