// The buttons that take a debrief elsewhere, or get rid of it.
import browser
import icons { Icon }
import locale
import widgets/dialog
import widgets/toasts
import ../rules/report
import ../rules/run { Run }
import ../state/session

fn markdown(sitting: Run) -> Text {
  report.markdown(sitting.final_drill(), locale.date_time(sitting.started_at), sitting.is_intact())
}

action copy_report(text: Text) {
  skip if running

  toasts.show(
    if await Clipboard.write(text) {
      "Copied as Markdown."
    } else {
      "This browser wouldn't copy it."
    }
  )
}

action delete(started_at: Moment) {
  skip if running

  if await dialog.confirm("Delete this debrief?", accept: "Delete it", is_destructive: true) {
    session.forget(started_at)
  }
}

pub view DebriefTools(sitting: Run) {
  <div class="row screen-only">
    <button on.click={copy_report(markdown(sitting))}>
      <Icon name={icons.clipboard_copy}/>"Copy"
    </button>
    <button on.click={Files.download(File([markdown(sitting)], "debrief.md"))}>
      <Icon name={icons.download}/>"Download"
    </button>
    <button on.click={Window.print()}><Icon name={icons.printer}/>"Print"</button>
    <button class="ghost" on.click={delete(sitting.started_at)}>"Delete"</button>
  </div>
}
