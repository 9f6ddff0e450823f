fn posts_at(spaces: [Space]) -> List<Post> { spaces.map(space => Post { space, horses: 1 }) }

test "posts go in order, between the start and the finish" {
  expect is_laid_out(10, posts_at([1, 9]))
  expect not is_laid_out(10, posts_at([0, 5]))
  expect not is_laid_out(10, posts_at([5, 10]))
  expect not is_laid_out(10, posts_at([5, 5]))
  expect not is_laid_out(10, posts_at([6, 5]))
}

test "a trail has one to eight posts" {
  expect not is_laid_out(10, [])
  expect is_laid_out(10, posts_at([1, 2, 3, 4, 5, 6, 7, 8]))
  expect not is_laid_out(10, posts_at([1, 2, 3, 4, 5, 6, 7, 8, 9]))
}

test "the ready-made trails have no post just before the finish" {
  expect Route.all.map(route => route.trail().posts.map(post => post.space))
    == [[5, 10], [5, 10, 15, 20], [5, 10, 15, 20, 25, 30, 35]]
}
