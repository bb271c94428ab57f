// The lists that tell the facilitator what's on its way, and what's being kept from the team.
import ./drill { Drill }
import ./log { Card }
import ./script { Id, Inject, State }
import ./wording { card_title, numbered, state_text }

// A withdrawal stays in sight for this many seconds, so that no card just vanishes.
const withdrawal_notice = 45

pub data Upcoming {
  key id: Id,
  title: Text,
  due_in: Int,
  detail: Text,
  is_true_now: Bool,
  is_inject: Bool,
}

pub data KeptBack { key card: Card, title: Text, reason: Text, is_withdrawn: Bool = false }

// Everything that's counting down, in the order that it'll be run.
pub fn upcoming(drill: Drill) -> List<Upcoming> {
  script = drill.script
  consequences =
    script.consequences.filter_map(it => countdown(drill, it.id, it.title, "Consequence", it.needs))
  injects = script.injects.filter_map(
    it => countdown(drill, it.id, coming_title(drill, it), "Inject", it.needs)
  )
  (consequences + injects).sorted_by(it => it.due_in)
}

fn coming_title(drill: Drill, inject: Inject) -> Text {
  is_put_off = drill.timers.get(inject.id)?.is_put_off == true
  numbered(inject.title, drill.times_used(inject.id) + if is_put_off { 0 } else { 1 })
}

fn countdown(drill: Drill, id: Id, title: Str, kind: Str, needs: [State]) -> Upcoming? {
  due = try drill.timers.get(id)?.due
  unmet = drill.facts.unmet(needs)
  detail: Text = if unmet is some(need) {
    "{kind}, only if {state_text(drill.script, need)}"
  } else {
    kind
  }

  is_inject = drill.script.inject(id) is not none
  Upcoming { id, title, due_in: due - drill.now, detail, is_true_now: unmet is none, is_inject }
}

pub fn kept_back(drill: Drill) -> List<KeptBack> {
  var kept = List<KeptBack>()
  for inject in drill.tray {
    reason: Text = match drill.standing(inject) {
      :offered => continue
      :held_back => "Held while the team is swamped"
      :untrue(need) => "Waiting for {state_text(drill.script, need)}"
    }

    card = drill.card(inject.id)
    kept.push(KeptBack { card, title: numbered(inject.title, card.number), reason })
  }

  for entry in drill.entries {
    if entry.event is :withdrawn(card, need) and drill.now - entry.at < withdrawal_notice {
      reason = "Withdrawn, since it needs {state_text(drill.script, need)}"
      kept.push(KeptBack {
        card,
        title: card_title(drill.script, card),
        reason,
        is_withdrawn: true,
      })
    }
  }

  kept
}
