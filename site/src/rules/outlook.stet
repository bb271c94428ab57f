// The lists that tell the facilitator what's on its way, and what's being kept from the team.
import ./drill { Drill }
import ./log { Card }
import ./script { Id, State }
import ./wording { card_title, state_text, title_of }

// A withdrawal stays in sight for this many seconds, so that no card just vanishes.
const withdrawal_notice = 45

// What a row of either list is about.
type Subject = consequence | coming_card(is_true: Bool) | held_card | waiting_card | withdrawn_card

pub type NowState = absent | disabled | enabled

// Only true news can be brought forward. A withdrawn card has no Now even if its news is true
// again, since the press goes by the inject, and would bring its next card forward.
fn now_state(subject: Subject) -> NowState {
  match subject {
    :coming_card(true) | :held_card => :enabled
    :coming_card(false) => :disabled
    :consequence | :waiting_card | :withdrawn_card => :absent
  }
}

pub data Upcoming {
  key id: Id,
  title: Text,
  due_in: Int,
  detail: Text,
  is_true_now: Bool,
  now_state: NowState,
}

pub data KeptBack {
  key card: Card,
  title: Text,
  reason: Text,
  is_withdrawn: Bool,
  now_state: NowState,
}

// Everything that's counting down, in the order that it'll be run.
pub fn upcoming(drill: Drill) -> List<Upcoming> {
  script = drill.script
  consequences =
    script.consequences.filter_map(it => countdown(drill, it.id, :consequence, it.needs))
  injects = script.injects.filter_map(
    it => countdown(drill, it.id, :coming_card(drill.facts.allow(it.needs)), it.needs)
  )
  (consequences + injects).sorted_by(it => it.due_in)
}

fn countdown(drill: Drill, id: Id, subject: Subject, needs: [State]) -> Upcoming? {
  timer = try drill.timers.get(id)
  (kind, title) = if subject is :consequence {
    ("Consequence", title_of(drill.script, id))
  } else {
    number = drill.times_used(id) + if timer.is_put_off { 0 } else { 1 }
    ("Inject", card_title(drill.script, Card { inject: id, number }))
  }

  unmet = drill.facts.unmet(needs)
  detail: Text = if unmet is some(need) {
    "{kind}, only if {state_text(drill.script, need)}"
  } else {
    kind
  }

  Upcoming {
    id,
    title,
    due_in: timer.due - drill.now,
    detail,
    is_true_now: unmet is none,
    now_state: now_state(subject),
  }
}

pub fn kept_back(drill: Drill) -> List<KeptBack> {
  var kept = List<KeptBack>()
  for inject in drill.tray {
    (subject, reason): (Subject, Text) = match drill.standing(inject) {
      :offered => continue
      :held_back => (:held_card, "Held while the team is swamped")
      :untrue(need) => (:waiting_card, "Waiting for {state_text(drill.script, need)}")
    }

    kept.push(kept_row(drill, drill.card(inject.id), subject, reason))
  }

  for entry in drill.entries {
    if entry.event is :withdrawn(card, need) and drill.now - entry.at < withdrawal_notice {
      reason = "Withdrawn, since it needs {state_text(drill.script, need)}"
      kept.push(kept_row(drill, card, :withdrawn_card, reason))
    }
  }

  kept
}

fn kept_row(drill: Drill, card: Card, subject: Subject, reason: Str) -> KeptBack {
  KeptBack {
    card,
    title: card_title(drill.script, card),
    reason,
    is_withdrawn: subject is :withdrawn_card,
    now_state: now_state(subject),
  }
}
