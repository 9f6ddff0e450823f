// The horses that are waiting at the posts, and what's been said of them.
import ../../share/field { Field, Stall }
import ../../share/names
import ../../share/typed { isolated }
import ../../src/watching { RaceView }
import ./horse_art { HorsePicture }
import ./naming { boaster_of, name_of }
import ./riders { Reputation }

// The posts that the rider can still reach, or all of them once the race is over.
pub view PostList(race: RaceView, field: Field) {
  live from = if field.is_over() { 0 } else { field.riders[race.my_seat].space }
  live posts = race.plan.trail.posts.filter(post => post.space >= @from)

  <div class="stack posts">
    <h2>
      if field.is_over() { "Left at the posts" } else { "Posts ahead" }
    </h2>
    if @posts.is_empty() {
      <p class="muted">"There are none. It's you and this horse to the finish."</p>
    }
    <div class="post-grid">
      for post in @posts {
        <div>
          <h3>
            {names.place(race.plan.trail, post.space)} <small class="muted">
              " · space {post.space}"
            </small>
          </h3>
          <ul class="stalls">
            for stall in field.stalls if stall.space == post.space key stall.horse {
              <li><WaitingHorse race={race} field={field} stall={stall}/></li>
            }
          </ul>
        </div>
      }
    </div>
  </div>
}

pub view WaitingHorse(race: RaceView, field: Field, stall: Stall) {
  <HorsePicture horse={stall.horse}/>
  <div class="about">
    <strong>{names.horse(stall.horse)}</strong>
    if stall.tag is some(tag) {
      boaster = boaster_of(race, field, stall.horse)
      if not tag.boast.words.is_blank() { <q>{isolated(tag.boast.words)}</q> }
      <small class="claim">
        "{name_of(race, boaster)} says {tag.boast.strength}"
        if field.promised(tag) > tag.boast.strength {
          ", which would be {field.promised(tag)} by now"
        }
      </small>
      <Reputation race={race} field={field} boaster={boaster} label="Past boasts:"/>
    } else {
      (least, most) = field.unridden_range()
      <small class="claim muted">"Not yet ridden: {least} to {most}"</small>
    }
  </div>
}
