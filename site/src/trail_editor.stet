// Laying out a trail. Every step gives a trail that could be raced on.
import icons { Icon }
import widgets/toasts
import ../../share/names
import ../../share/trail {
  Length, Post, Route, StallCount, Trail, longest_trail, most_posts, most_stalls, shortest_trail,
}
import ./trail_map { TrailMap }

pub view TrailEditor(trail: Trail, on.change: Trail) {
  // Sliding works from this, so that going too far and coming back doesn't lose any posts.
  var before_sliding: Trail? = none

  fn change(next: Trail) {
    @before_sliding = none
    on.change(next)
  }

  fn slide_to(length: Length) {
    // The trail may have been changed on another device since the last slide.
    from = if @before_sliding is some(earlier) and with_length(earlier, trail.length) == trail {
      copy earlier
    } else {
      copy trail
    }

    on.change(with_length(from, length))
    @before_sliding = from
  }

  fn toggle_post(space: Int) {
    if trail.has_post_at(space) and trail.posts.size == 1 {
      toasts.show("A trail needs a post. Add another before you remove this one.")
    } else if not trail.has_post_at(space) and trail.posts.size == most_posts {
      toasts.show("A trail has room for eight posts.")
    } else {
      change(with_post_toggled(trail, space))
    }
  }

  <div class="row trail-tools">
    <div class="segmented" role="group" aria-label="Ready-made trails">
      for route in Route.all {
        <button
          type="button"
          aria-pressed={trail == route.trail()}
          on.click={change(route.trail())}
        >
          {route.title}
        </button>
      }
    </div>
    <input
      type="range"
      aria-label="Length"
      min={shortest_trail}
      max={longest_trail}
      value={trail.length}
      on.input={slide_to(value)}
    />
    <output>"{trail.length} spaces"</output>
  </div>
  <TrailMap trail={trail}>
    view overlay(layout) {
      for space in 1..trail.length {
        <circle
          class="pick"
          cx={layout.spot(space).x}
          cy={layout.spot(space).y}
          r="32"
          role="button"
          tabindex="0"
          aria-label="Post at space {space}"
          aria-pressed={trail.has_post_at(space)}
          on.click={toggle_post(space)}
          on.keydown.enter={toggle_post(space)}
          on.keydown.space.prevent={toggle_post(space)}
        />
      }
    }
  </TrailMap>
  <p class="muted">
    "Press a space to build a post there, or to pull one down. A post with one horse makes for more bluffing, and two or three make for a closer race."
  </p>
  <ul class="post-settings">
    for post in trail.posts {
      <PostSetting
        name={names.place(trail, post.space)}
        post={post}
        on.change={change(with_horses(trail, post.space, value))}
      />
    }
  </ul>
}

view PostSetting(name: Str, post: Post, on.change: StallCount) {
  <li>
    <div>
      <strong>{name}</strong>
      <small class="muted">"Space {post.space}, {post.horses.with_noun("horse", "horses")}"</small>
    </div>
    <button
      type="button"
      class="icon small"
      aria-label="Fewer horses at {name}"
      disabled={post.horses == 1}
      on.click={on.change(post.horses - 1)}
    >
      <Icon name={icons.minus}/>
    </button>
    <button
      type="button"
      class="icon small"
      aria-label="More horses at {name}"
      disabled={post.horses == most_stalls}
      on.click={on.change(post.horses + 1)}
    >
      <Icon name={icons.plus}/>
    </button>
  </li>
}

fn with_post_toggled(trail: Trail, space: Int) -> Trail {
  var posts = trail.posts.filter(post => post.space != space)
  if not trail.has_post_at(space) { posts.push(Post { space, horses: 2 }) }
  Trail { length: trail.length, posts: posts.sorted_by(post => post.space) }
}

// A shorter trail loses the posts that no longer fit. If that's all of them, it gets one halfway.
fn with_length(trail: Trail, length: Length) -> Trail {
  var posts = trail.posts.filter(post => post.space < length)
  if posts.is_empty() { posts.push(Post { space: length / 2, horses: 2 }) }
  Trail { length, posts }
}

fn with_horses(trail: Trail, space: Int, horses: StallCount) -> Trail {
  Trail {
    length: trail.length,
    posts: trail.posts.map(post => if post.space == space { Post { space, horses } } else { post }),
  }
}
