// Puts the parts of a script into words.
import ./drill { Drill, Move }
import ./log { Card }
import ./script { Cue, Id, Script, State, Timing }
import ./seconds { clock_text }

pub const damage_warning =
  "Some of this drill's saved moves no longer fit its script, so what's shown may be wrong."

// The title of an action, an inject or a consequence.
pub fn title_of(script: Script, id: Id) -> Text {
  if script.actions.first_where(it => it.id == id) is some(action) { return action.title }
  if script.inject(id) is some(inject) { return inject.title }
  script.consequences.first_where(it => it.id == id)?.title else "Something deleted"
}

pub fn numbered(title: Str, number: Int) -> Text {
  if number > 1 { "{title} ({number})" } else { title }
}

pub fn card_title(script: Script, card: Card) -> Text {
  numbered(title_of(script, card.inject), card.number)
}

pub fn state_text(script: Script, state: State) -> Text {
  fact = script.facts.first_where(it => it.id == state.fact) else return "A deleted fact"
  "{fact.name}: {fact.words(state.is_trouble)}"
}

pub fn cue_text(script: Script, cue: Cue) -> Text {
  match cue {
    :start => "the start"
    :action(id) => "“{title_of(script, id)}”"
    :reading(id) => "reading out “{title_of(script, id)}”"
    :change(state) => "the change to “{state_text(script, state)}”"
  }
}

pub fn timing_text(script: Script, timing: Timing) -> Text {
  delay = clock_text(timing.delay)
  if timing.cue is :start { "At {delay}" } else { "{delay} after {cue_text(script, timing.cue)}" }
}

// Describes the latest move that was made in this drill.
pub fn move_text(drill: Drill, move: Move) -> Text {
  match move {
    :act(id) => "ticking “{title_of(drill.script, id)}”"
    :read_out(id) => "reading “{last_handled(drill, id)}”"
    :postpone(id) => "putting off “{last_handled(drill, id)}”"
    :drop(id) => "dropping “{last_handled(drill, id)}”"
    :bring_forward(id) => "bringing “{last_handled(drill, id)}” forward"
    :mark_answered(id) | :mark_repeat_answered(id, _) => "answering “{last_handled(drill, id)}”"
    :set_aside(id) | :set_repeat_aside(id, _) => "setting aside “{last_handled(drill, id)}”"
    :hold_news(true) => "holding the news"
    :hold_news(false) => "releasing the news"
    :note(_) => "the note"
    :skip(to) => "the skip to {clock_text(to)}"
  }
}

// The title of the card that she last did something with, of all that this inject has had.
fn last_handled(drill: Drill, inject: Id) -> Text {
  for entry in reverse drill.entries {
    if entry.event is :read_out(card)
          | :postponed(card)
          | :dropped(card)
          | :brought_forward(card)
          | :marked_answered(card)
          | :set_aside(card)
        and card.inject == inject {
      return card_title(drill.script, card)
    }
  }

  title_of(drill.script, inject)
}
