// The screens where a host lays out a new race, or changes one that hasn't started.
import drafts
import editing { Draft }
import router
import ../../share/plan { Boasts, Plan, TurnClock }
import ../../share/trail { Route }
import ../../src/hosting
import ./layout { LabeledInput, Shell }
import ./trail_editor { TrailEditor }

view NewRaceScreen() at "/new" in Shell {
  var draft = Draft.of(Plan {
    title: "The morning mail",
    trail: Route.mail_run.trail(),
    clock: :brisk,
    boasts: :staked,
  })

  <title>"Host a race"</title>
  <h1>"Lay out the trail"</h1>
  <form
    class="board"
    edits={edit @draft}
    key={1}
    on.submit={
      id = await Server.hosting.open(form)
      router.push("/races/{id}")
    }
  >
    <PlanFields plan={edit @draft}>
      <button class="primary">"Open the race"</button>
      <small class="muted">
        "You'll invite the riders next, and can change all this until the start."
      </small>
    </PlanFields>
    <drafts.Autosave name="plan"/>
  </form>
}

view ChangeTrailScreen(id: Text) at "/races/{id}/trail" in Shell {
  live plan = await Server.hosting.plan(id)
  var draft = Draft.of(@plan)

  <title>"Change the trail"</title>
  <h1>"Change the trail"</h1>
  <form
    class="board"
    edits={edit @draft}
    key={id}
    on.submit={
      await Server.hosting.change_plan(id, form)
      router.return_to("/races/{id}")
    }
  >
    <PlanFields plan={edit @draft}>
      <div class="row">
        <button class="primary">"Save"</button>
        <button
          type="button"
          on.click={
            form.reset()
            router.return_to("/races/{id}")
          }
        >
          "Cancel"
        </button>
      </div>
    </PlanFields>
    <drafts.Autosave name="plan"/>
  </form>
}

view PlanFields(edit plan: Draft<Plan>, children: view()) {
  <div class="stack">
    if @plan.trail.value() is some(trail) {
      <TrailEditor trail={trail} on.change={@plan.trail.set(value)}/>
    } else {
      // Two good trails can merge into a bad one, if the host edits on two devices.
      <p class="alert warning">"These changes don't fit with those that you made elsewhere."</p>
      <button type="button" on.click={@plan.trail.set(Route.mail_run.trail())}>
        "Start the trail again"
      </button>
    }
  </div>
  <div class="card stack">
    <LabeledInput label="Name of the race" value={edit @plan.title} required/>
    <label>
      "Time for each turn"
      <select value={edit @plan.clock}>
        for clock in TurnClock.all { <option value={clock.name}>{clock.label}</option> }
      </select>
    </label>
    <small class="muted">"A rider who runs out of time goes one space."</small>
    <label>
      "Boasts"
      <select value={edit @plan.boasts}>
        for boasts in Boasts.all { <option value={boasts.name}>{boasts.label}</option> }
      </select>
    </label>
    <small class="muted">
      "A staked boast wins or loses strength when its horse is taken. Nothing rides on just talk."
    </small>
    children()
  </div>
}
