// The record that a drill keeps of all that happens in it.
import ./script { Id, State }
import ./seconds { Seconds }

// One of the times that an inject came due. Its cards are numbered from 1.
pub data Card { inject: Id, number: Int }

pub type Event =
  | acted(action: Id, answered: List<Card>)
  | happened(consequence: Id)
  | averted(consequence: Id, unmet: State)
  | changed(State)
  | came_due(card: Card)
  | returned(card: Card)  // It had been put off for a minute.
  | brought_forward(card: Card)
  | held_back(card: Card)
  | waiting(card: Card, unmet: State)
  | withdrawn(card: Card, unmet: State)
  | postponed(card: Card)
  | dropped(card: Card)
  | read_out(card: Card)
  | marked_answered(card: Card)
  | set_aside(card: Card)
  | holding(Bool)
  | noted(Text)
  | skipped(to: Seconds)

// The action, consequence or inject that this uses one of the times of.
pub fn Event.spender(self) -> Id? {
  match self {
    :acted(id, _) | :happened(id) => id
    :came_due(card) => card.inject
    else => none
  }
}

pub data Entry { at: Seconds, event: Event }
