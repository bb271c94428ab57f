// The script that the next drill will use. A drill that's under way has its own copy.
import locale
import storage
import extra/undo
import widgets/toasts
import ../rules/references
import ../rules/revisions
import ../rules/script { Id, Script }
import ../sample/friday

live saved =
  storage.slot("script", friday.sample, area: :unsent, on.outside_change: @history.clear())

var history = undo.History<Script>.new(max_steps: 100)

pub live draft = @saved.value
pub live is_unreadable = @saved.is_unreadable
pub live can_undo = @history.can_undo()
pub live can_redo = @history.can_redo()

// A tab that the browser froze hasn't heard what the others saved, and would write over it.
pub fn newest() -> Script {
  @saved.read_again()
  @draft
}

// Every change comes through here. Returns false, and says why, if it would break the script.
pub fn revise(make_change: fn(edit Script)) -> ignorable Bool {
  var revised = newest()
  make_change(edit revised)
  if references.flaw(revised) is some(flaw) {
    toasts.show(flaw, kind: :error)
    return false
  }

  if revised != @draft {
    @history.record(@draft)
    @saved.set(revised)
  }

  true
}

pub fn remove(id: Id) {
  revise(it => revisions.remove(edit it, id) catch e {
    users = locale.list(e.users.map(title => "“{title}”"))
    toasts.show("That can't be deleted while it's used by {users}.", kind: :warning, duration: 10s)
  })
}

pub fn go_back() {
  var earlier = newest()
  if @history.undo(edit earlier) { @saved.set(earlier) }
}

pub fn go_forward() {
  var later = newest()
  if @history.redo(edit later) { @saved.set(later) }
}
