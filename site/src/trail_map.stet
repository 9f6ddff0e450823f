// The trail, drawn as a map.
import ../../share/names
import ../../share/trail { Trail }
import ./map_layout { MapLayout }
import ./scenery { Cabin, Landscape, ShoeRack, Signpost }

// A phone gets shorter rows, so that the spaces stay large enough to read and to press.
var is_narrow = window_is_narrow()

task follow_window {
  loop {
    await Window.wait_for(["resize"])
    @is_narrow = window_is_narrow()
  }
}

fn window_is_narrow() -> Bool { Window.size().0 < 640 }

// `overlay` is drawn on top, for whatever stands on the spaces.
pub view TrailMap(trail: Trail, overlay: view(MapLayout) = view(_) {}) {
  live layout = MapLayout { length: trail.length, columns: if @is_narrow { 6 } else { 9 } }

  <svg
    class="map"
    viewBox="0 0 {@layout.width()} {@layout.height()}"
    role="group"
    aria-label="A trail of {trail.length} spaces"
  >
    <Landscape layout={@layout} trail={trail}/>
    for space in 0..=trail.length {
      spot = @layout.spot(space)
      <g
        class="space"
        class.post={trail.has_post_at(space)}
        data-space={space}
        transform="translate({spot.x} {spot.y})"
      >
        if trail.has_post_at(space) {
          <Cabin name={names.place(trail, space)}/>
        } else if space == 0 or space == trail.length {
          <Signpost label={if space == 0 { "START" } else { "FINISH" }} is_finish={space > 0}/>
        }
        <circle r="17"/>
        <text class="marker" y="6">"{space}"</text>
      </g>
    }
    overlay(@layout)

    // These come last, so that not even a crowd of riders hides them.
    for post in trail.posts {
      spot = @layout.spot(post.space)
      <g data-space={post.space} transform="translate({spot.x} {spot.y})">
        <ShoeRack horses={post.horses}/>
      </g>
    }
  </svg>
}
