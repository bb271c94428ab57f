// Fields for an item's times, and those that choose among a script's own facts, actions and cues.
import text_search
import widgets/combobox { MultiSelect, Option }
import ../rules/revisions
import ../rules/script { Cue, Id, Interval, State, Times, Timing }
import ../rules/seconds { Seconds, clock_text, parse_clock }
import ../rules/wording { cue_text, state_text, title_of }
import ../state/workshop

// A field that's tied to one of these shows "2:30", and stops its form if it can't be read.
data Delay { seconds: Seconds }

Delay is Shown {
  fn text(self) -> Text { "{clock_text(@seconds)}" }
}

Delay is FromText {
  misfit = "must be minutes and seconds, such as 2:30"

  fn read(text: Str) -> Delay? { Delay { seconds: try parse_clock(text) } }
}

pub view TimingPicker(edit timing: Timing) {
  var delay = Delay { seconds: @timing.delay }
  live cues = workshop.draft.cues()

  <div class="pair">
    <label>
      "Delay"
      <input
        required
        autocomplete="off"
        value={edit @delay}
        on.input={@timing.delay = @delay.seconds}
      />
    </label>
    <label>
      "Counted from"
      <select value={Int(@cues.find(@timing.cue) else 0)} on.change={@timing.cue = @cues[value]}>
        for position, cue in @cues key position {
          <option value="{position}">{cue_text(workshop.draft, cue)}</option>
        }
      </select>
    </label>
  </div>
}

pub view TimesField(edit times: Times) {
  <label>
    "Times at most" <input required inputmode="numeric" autocomplete="off" value={edit @times}/>
  </label>
}

// This is a Delay that can't be 0:00.
data Comeback { seconds: Interval }

Comeback is Shown {
  fn text(self) -> Text { "{clock_text(@seconds)}" }
}

Comeback is FromText {
  misfit = "must be minutes and seconds, and at least 0:01"

  fn read(text: Str) -> Comeback? { Comeback { seconds: try Interval.of(try parse_clock(text)) } }
}

pub view ComebackField(edit interval: Interval?) {
  var comeback = @interval.map(seconds => Comeback { seconds })

  <label>
    "Comes back after"
    <input
      autocomplete="off"
      placeholder="Optional: 0:01 or more, from each reading"
      value={edit @comeback}
      on.input={@interval = @comeback?.seconds}
    />
  </label>
}

fn state_option(state: State) -> Option {
  Option { value: "{state.fact} {state.is_trouble}", label: state_text(workshop.draft, state) }
}

pub view StatePicker(id: HtmlName, label: Str, edit states: List<State>) {
  fn choose(options: [Option]) {
    all = workshop.draft.states()
    @states = revisions.one_for_each_fact(
      options.filter_map(option => all.first_where(it => state_option(it) == option))
    )
  }

  <Chips
    id={id}
    label={label}
    all={workshop.draft.states().map(it => state_option(it))}
    chosen={@states.map(it => state_option(it))}
    on.change={choose(value)}
  />
}

fn action_option(id: Id) -> Option {
  Option { value: "{id}", label: title_of(workshop.draft, id) }
}

pub view ActionPicker(id: HtmlName, label: Str, edit actions: List<Id>) {
  <Chips
    id={id}
    label={label}
    all={workshop.draft.actions.map(it => action_option(it.id))}
    chosen={@actions.map(it => action_option(it))}
    on.change={@actions = value.filter_map(it => Id.of(try it.value.to_int()))}
  />
}

view Chips(id: HtmlName, label: Str, all: [Option], chosen: [Option], on.change: List<Option>) {
  var search = ""

  <div class="chips">
    <label for={id}>{label}</label>
    <MultiSelect
      id={id}
      placeholder="Choose…"
      chosen={chosen}
      options={all.filter(it => text_search.contains(it.label, @search))}
      on.search={@search = value}
      on.change={on.change(value)}
    />
  </div>
}
