// The controls that act on the script as a whole.
import browser
import icons { Icon }
import json
import uploads
import widgets/dialog
import widgets/menus
import widgets/toasts
import ../rules/script { Script }
import ../sample/friday
import ../state/workshop
import ./form_dialog { FormDialog, NeededText }

const blank = Script { title: "Untitled drill" }

action replace_script(replacement: Script) {
  queue if running

  // Undo doesn't outlast a reload, so this may be the end of her only copy.
  current = workshop.newest()
  is_at_stake = current != blank and current != friday.sample and current != replacement
  if is_at_stake
      and not await dialog.confirm(
        "Replace “{current.title}”?",
        detail: "This browser keeps only one script. To keep this one too, download it first.",
        accept: "Replace it",
        decline: "Keep it",
        is_destructive: true,
      ) {
    return
  }

  if workshop.revise(it => it = replacement) {
    toasts.show("Opened “{replacement.title}”. Undo brings back what you had.")
  }
}

action open_file(file: File) {
  queue if running

  text = (await Files.read_text(file)) else ""

  // A misspelled "needs" mustn't be skipped, or its news would be offered while it's untrue.
  opened = json.decode_strict<Script>(text) catch e {
    toasts.show("That file isn't a drill script: {e}", kind: :error, duration: 15s)
    return
  }

  replace_script(opened)
}

fn download() {
  Files.download(File([json.pretty(json.encode(workshop.draft))], "drill-script.json"))
}

pub view ScriptTools() {
  var is_editing = false

  <button on.click={@is_editing = true}><Icon name={icons.settings_2}/>"Setup"</button>
  <uploads.FileButton
    accept=".json"
    multiple={false}
    on.files={for file in value { open_file(file) }}
  >
    <Icon name={icons.folder_open}/>"Open"
  </uploads.FileButton>
  <button on.click={download()}><Icon name={icons.download}/>"Download"</button>
  <menus.Menu>
    view label() { "Start over" <Icon name={icons.chevron_down}/> }
    <menus.MenuItem on.click={replace_script(blank)}>"From a blank script"</menus.MenuItem>
    <menus.MenuItem on.click={replace_script(friday.sample)}>"From the sample"</menus.MenuItem>
  </menus.Menu>
  if @is_editing { <SetupForm on.close={@is_editing = false}/> }
}

view SetupForm(on.close) {
  var original = workshop.draft
  var edited = workshop.draft

  // A field that she left alone may have been changed in another tab.
  fn save() {
    if workshop.revise(script => {
      if @edited.title != @original.title { script.title = @edited.title }
      if @edited.briefing != @original.briefing { script.briefing = @edited.briefing }
      if @edited.capacity != @original.capacity { script.capacity = @edited.capacity }
    }) {
      on.close()
    }
  }

  <FormDialog
    title="Set up the drill"
    is_changed={@edited != @original}
    on.save={save()}
    on.close={on.close()}
  >
    <NeededText label="Title" example="Payments down on payday" text={edit @edited.title}/>
    <label>"Briefing to read first" <textarea value={edit @edited.briefing}></textarea></label>
    <label>
      "Unanswered clues that swamp the team"
      <input required inputmode="numeric" value={edit @edited.capacity}/>
    </label>
  </FormDialog>
}
