// The riders' chat, before, during and after a race.
import ../../share/typed { isolated }
import ../../src/talk

pub view TrailTalk(race_id: Text) {
  live lines = Server.talk.lines(race_id)
  var sent = 0

  <div class="stack talk">
    <h2>"Trail talk"</h2>
    <div class="log" role="log" aria-label="Trail talk" tabindex="0" follow={@sent}>
      if @lines is some(lines) {
        if lines.is_empty() {
          <span class="muted">"Nobody has said a word. Nothing here has to be true."</span>
        }
        for line in lines {
          <p class.mine={line.is_mine}>
            <strong>"{isolated(line.name)}: "</strong>{isolated(line.words)}
          </p>
        }
      }
    </div>
    <form
      class="row"
      on.submit={
        await Server.talk.say(race_id, form)
        form.reset()
        @sent += 1
      }
    >
      <div>
        <input
          name="words"
          aria-label="Say something"
          placeholder="Say something"
          required
          autocomplete="off"
        />
      </div>
      <button>"Send"</button>
    </form>
  </div>
}
