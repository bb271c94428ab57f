import router
import widgets/dialog

// A form that asks before it throws away changes.
pub view FormDialog(title: Str, is_changed: Bool, children: view(), on.save, on.close) {
  task guard_changes {
    run while is_changed

    await router.ask_before_leaving("Leave without saving your changes?")
  }

  action cancel() {
    skip if running

    if is_changed
        and not await dialog.confirm(
          "Discard your changes?",
          accept: "Discard",
          decline: "Keep editing",
          is_destructive: true,
        ) {
      return
    }

    await on.close()
  }

  <dialog.AlertDialog class="form-dialog" aria-label={title} on.close={cancel()}>
    <form on.submit={on.save()}>
      <h2>{title}</h2>
      children()
      <footer>
        <button type="button" on.click={cancel()}>"Cancel"</button>
        <button class="primary">"Save"</button>
      </footer>
    </form>
  </dialog.AlertDialog>
}

// A line of text that can't be left blank.
pub view NeededText(label: Str, example: Str, edit text: Text) {
  <label>
    {label} <input
      required
      pattern=".*\\S.*"
      autocomplete="off"
      placeholder={example}
      value={edit @text}
    />
  </label>
}
