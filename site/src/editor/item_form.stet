// The dialog that adds or changes one item.
import widgets/toasts
import ../rules/advice
import ../rules/items { Item }
import ../rules/revisions
import ../rules/script { Action, Channel, Consequence, Fact, Inject, Purpose }
import ../state/workshop
import ./form_dialog { FormDialog, NeededText }
import ./pickers { ActionPicker, ComebackField, StatePicker, TimesField, TimingPicker }

pub view ItemForm(original: Item, is_new: Bool, on.close) {
  var item = original

  fn save() {
    edited = copy @item
    if workshop.revise(it => if is_new {
      revisions.add(edit it, edited)
    } else if not revisions.update(edit it, original, edited) {
      toasts.show("Another tab changed that meanwhile, so yours is added at the end.", duration: 0s)
    }) {
      on.close()
    }
  }

  verb = if is_new { "New" } else { "Edit" }

  <FormDialog
    title="{verb} {original.kind().name}"
    is_changed={@item != original}
    on.save={save()}
    on.close={on.close()}
  >
    match @item {
      :inject(inject) => <InjectFields inject={edit inject}/>
      :fact(fact) => <FactFields fact={edit fact}/>
      :action(action) => <ActionFields action={edit action}/>
      :consequence(consequence) => <ConsequenceFields consequence={edit consequence}/>
    }
  </FormDialog>
}

view InjectFields(edit inject: Inject) {
  <NeededText
    label="Title"
    example="A short name, for you and the debrief"
    text={edit @inject.title}
  />
  <div class="pair">
    <label>
      "Kind"
      <select value={edit @inject.channel}>
        for channel in Channel.all { <option value={channel.name}>{channel.label}</option> }
      </select>
    </label>
    <label>"From" <input autocomplete="off" value={edit @inject.source}/></label>
  </div>
  <label>"Words to read out" <textarea required value={edit @inject.words}></textarea></label>
  <TimingPicker timing={edit @inject.timing}/>
  <div class="pair">
    <TimesField times={edit @inject.times_at_most}/>
    <ComebackField interval={edit @inject.comes_back_after}/>
  </div>
  if advice.comeback_warning(@inject) is some(warning) {
    <p class="alert warning" role="status">{warning}</p>
  }
  <StatePicker id="needs" label="True only while" states={edit @inject.needs}/>
  <ActionPicker id="answers" label="Answered by any of" actions={edit @inject.answers}/>
  <label>"Private hint" <input autocomplete="off" value={edit @inject.hint}/></label>
  <label>
    <input type="checkbox" checked={edit @inject.waits}/>
    "If it's untrue, wait instead of withdrawing it"
  </label>
  <label>
    <input type="checkbox" checked={edit @inject.is_urgent}/>
    "Urgent: offer it even if the team is swamped"
  </label>
}

view FactFields(edit fact: Fact) {
  <NeededText label="Name" example="Fraud checks" text={edit @fact.name}/>
  <NeededText label="When it's fine" example="passing" text={edit @fact.fine}/>
  <NeededText label="When it's in trouble" example="timing out" text={edit @fact.trouble}/>
  <label>
    <input type="checkbox" checked={edit @fact.starts_in_trouble}/>"It starts in trouble"
  </label>
}

view ActionFields(edit action: Action) {
  <NeededText label="Title" example="Switch to the backup provider" text={edit @action.title}/>
  <label>
    "Purpose"
    <select value={edit @action.purpose}>
      for purpose in Purpose.all { <option value={purpose.name}>{purpose.label}</option> }
    </select>
  </label>
  <StatePicker id="sets" label="At once makes" states={edit @action.sets}/>
  <div class="pair"><TimesField times={edit @action.times_at_most}/></div>
}

view ConsequenceFields(edit consequence: Consequence) {
  <NeededText label="Title" example="The backlog clears" text={edit @consequence.title}/>
  <TimingPicker timing={edit @consequence.timing}/>
  <div class="pair"><TimesField times={edit @consequence.times_at_most}/></div>
  <StatePicker id="needs" label="Happens only if" states={edit @consequence.needs}/>
  <StatePicker id="sets" label="Makes" states={edit @consequence.sets}/>
}
