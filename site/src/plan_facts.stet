// What the host has decided, for the heading of an invitation, a lobby or a running race.
import ../../share/plan { Plan }

pub view PlanFacts(plan: Plan) {
  <p>
    <span>
      "{plan.trail.length} spaces · {plan.trail.posts.size.with_noun("post", "posts")} · {plan.clock.label} a turn"
    </span>
    <BoastsBadge plan={plan}/>
  </p>
}

pub view BoastsBadge(plan: Plan) {
  " · Boasts: "
  <span class="badge boasts" class.warning={plan.boasts is :staked}>{plan.boasts.label}</span>
}
