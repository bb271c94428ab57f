// The record that a drill keeps of all that happens in it.
import ./script { Id, State }
import ./seconds { Seconds }

pub type Event =
  | acted(action: Id, answered: List<Id>)
  | happened(consequence: Id)
  | averted(consequence: Id, unmet: State)
  | changed(State)
  | came_due(inject: Id)
  | held_back(inject: Id)
  | waiting(inject: Id, unmet: State)
  | withdrawn(inject: Id, unmet: State)
  | postponed(inject: Id)
  | dropped(inject: Id)
  | read_out(inject: Id)
  | marked_answered(inject: Id)
  | set_aside(inject: Id)
  | holding(Bool)
  | noted(Text)
  | skipped(to: Seconds)

pub data Entry { at: Seconds, event: Event }
