// The lists that tell the facilitator what's on its way, and what's being kept from the team.
import ./drill { Drill }
import ./script { Id, State }
import ./wording { state_text, title_of }

// A withdrawal stays in sight for this many seconds, so that no card just vanishes.
const withdrawal_notice = 45

pub data Upcoming { key id: Id, title: Text, due_in: Int, detail: Text, is_true_now: Bool }

pub data KeptBack { key id: Id, title: Text, reason: Text, is_withdrawn: Bool = false }

// Everything that's counting down, in the order that it'll be run.
pub fn upcoming(drill: Drill) -> List<Upcoming> {
  script = drill.script
  consequences =
    script.consequences.filter_map(it => countdown(drill, it.id, it.title, "Consequence", it.needs))
  injects = script.injects.filter_map(it => countdown(drill, it.id, it.title, "Inject", it.needs))
  (consequences + injects).sorted_by(it => it.due_in)
}

fn countdown(drill: Drill, id: Id, title: Str, kind: Str, needs: [State]) -> Upcoming? {
  due = try drill.timers.get(id)
  unmet = drill.facts.unmet(needs)
  detail: Text = if unmet is some(need) {
    "{kind}, only if {state_text(drill.script, need)}"
  } else {
    kind
  }

  Upcoming { id, title, due_in: due - drill.now, detail, is_true_now: unmet is none }
}

pub fn kept_back(drill: Drill) -> List<KeptBack> {
  var kept = List<KeptBack>()
  for inject in drill.tray {
    reason: Text = match drill.standing(inject) {
      :offered => continue
      :held_back => "Held while the team is swamped"
      :untrue(need) => "Waiting for {state_text(drill.script, need)}"
    }

    kept.push(KeptBack { id: inject.id, title: inject.title, reason })
  }

  for entry in drill.entries {
    if entry.event is :withdrawn(id, need) and drill.now - entry.at < withdrawal_notice {
      reason = "Withdrawn, since it needs {state_text(drill.script, need)}"
      kept.push(KeptBack { id, title: title_of(drill.script, id), reason, is_withdrawn: true })
    }
  }

  kept
}
