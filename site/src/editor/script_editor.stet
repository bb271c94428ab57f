// The screen where the facilitator prepares her script.
import icons { Icon }
import extra/sortable { Sortable }
import widgets/tabs
import ../rules/advice
import ../rules/items { Item, Kind }
import ../rules/revisions
import ../rules/script { Id }
import ../state/session
import ../state/workshop
import ./item_form { ItemForm }
import ./script_tools { ScriptTools }
import ./summaries { Summary }

table plural(kind: Kind) -> Str {
  :inject      => "Injects"
  :fact        => "Facts"
  :action      => "Actions"
  :consequence => "Consequences"
}

table explanation(kind: Kind) -> Str {
  :inject      => "News that you read out. Each has a time, and the facts that make it true."
  :fact        => "What can be fine or in trouble in the pretend system."
  :action      => "What the team may decide. For an effect that takes time, add a consequence."
  :consequence => "What the system does by itself. Any in the same second go in this order."
}

pub view ScriptEditor() {
  var kind = Kind.inject
  var is_adding = false

  <main class="flow">
    <header>
      <hgroup>
        <h1>{workshop.draft.title}</h1><p>"Your script is saved in this browser as you go."</p>
      </hgroup>
      <div class="row">
        <button class="ghost" disabled={not workshop.can_undo} on.click={workshop.go_back()}>
          <Icon name={icons.undo_2}/>"Undo"
        </button>
        <button class="ghost" disabled={not workshop.can_redo} on.click={workshop.go_forward()}>
          <Icon name={icons.redo_2}/>"Redo"
        </button>
        <ScriptTools/>
      </div>
    </header>
    if session.drill is not none {
      <p class="alert">"A drill is under way. Changes here apply to the next one."</p>
    }
    <tabs.Tabs
      id="kinds"
      aria-label="Parts of the script"
      items={Kind.all}
      selected={@kind}
      on.select={@kind = value}
    >
      view label(tab) { {plural(tab)} }
    </tabs.Tabs>
    <tabs.Panel id="kinds" class="stack items">
      <div class="row">
        <span class="muted">{explanation(@kind)}</span>
        <button class="primary end" on.click={@is_adding = true}>
          <Icon name={icons.plus}/>"Add {@kind.name}"
        </button>
      </div>
      <ItemList kind={@kind} key={@kind}/>
    </tabs.Panel>
    if @is_adding {
      <ItemForm original={revisions.blank(@kind)} is_new={true} on.close={@is_adding = false}/>
    }
  </main>
}

fn reorder(move: sortable.Move<Id>, kind: Kind) {
  workshop.revise(script => {
    all = items.all(script)
    var moved = all.filter(it => it.kind() == kind)
    move.apply(edit moved, it => it.id())
    items.set_all(edit script, all.filter(it => it.kind() != kind) + moved)
  })
}

view ItemList(kind: Kind) {
  var editing: Item? = none
  live dead_ends = advice.dead_ends(workshop.draft)
  live shown = items.all(workshop.draft).filter(it => it.kind() == kind)

  if @shown.is_empty() { <p class="empty">"There are no {kind.name}s yet."</p> }
  <Sortable
    items={@shown}
    id={it => it.id()}
    name={it => it.title()}
    label={plural(kind)}
    by_handle_only
    on.move={reorder(value, kind)}
  >
    view row(item) {
      <div class="summary">
        <Summary item={item}/>
        if @dead_ends.get(item.id()) is some(reason) {
          <p class="alert warning">"This can never come up. {reason}"</p>
        }
        if item is :inject(inject) and advice.comeback_warning(inject) is some(warning) {
          <p class="alert warning">{warning}</p>
        }
      </div>
      <div class="tools">
        <button
          class="ghost icon"
          aria-label="Edit {item.title()}"
          data-tip="Edit"
          on.click={@editing = item}
        >
          <Icon name={icons.pencil}/>
        </button>
        <button
          class="ghost icon"
          aria-label="Delete {item.title()}"
          data-tip="Delete"
          on.click={workshop.remove(item.id())}
        >
          <Icon name={icons.trash_2}/>
        </button>
      </div>
    }
  </Sortable>
  if @editing is some(item) {
    <ItemForm original={item} is_new={false} on.close={@editing = none}/>
  }
}
