// The record that a drill keeps of all that happens in it.
import ./script { Id, State }
import ./seconds { Seconds }

pub type Event =
  | acted(action: Id)
  | happened(consequence: Id)
  | averted(consequence: Id, unmet: State)
  | changed(State)

pub data Entry { at: Seconds, event: Event }
