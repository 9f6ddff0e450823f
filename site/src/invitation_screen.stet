// Where an invitation's link leads.
import router
import ../../share/typed { isolated }
import ../../src/entering
import ./layout { Shell }
import ./plan_facts { PlanFacts }
import ./trail_map { TrailMap }

view InvitationScreen(code: Text) at "/join/{code}" in Shell {
  live invitation = await Server.entering.invitation(code)
  live title = isolated(@invitation.plan.title)

  <title>{@title}</title>
  <hgroup><h1>{@title}</h1><PlanFacts plan={@invitation.plan}/></hgroup>
  <div class="board">
    <TrailMap trail={@invitation.plan.trail}/>
    <div class="card stack lead">
      <h2>"{isolated(@invitation.host)} needs riders"</h2>
      <p>"Entered so far: {@invitation.riders.map(name => isolated(name)).join(", ")}."</p>
      match @invitation.admission {
        :welcome => <button
          class="primary"
          on.click={
            id = await Server.entering.join(code)
            router.replace("/races/{id}")
          }
        >
          "Saddle up"
        </button>
        :entered(id) => <a class="button primary" href="/races/{id}">"You're in. Go to the race"</a>
        :full => <p class="alert warning">"This race already has six riders."</p>
        :started => <p class="alert warning">"This race has already set off."</p>
      }
    </div>
  </div>
}
