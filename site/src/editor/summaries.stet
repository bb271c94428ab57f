// How each kind of item looks in the editor's lists.
import ../rules/items { Item }
import ../rules/script { Action, Consequence, Fact, Inject, State, Times }
import ../rules/seconds { clock_text }
import ../rules/wording { state_text, timing_text, title_of }
import ../state/workshop
import ../views/parts { ChannelIcon }

pub view Summary(item: Item) {
  match item {
    :inject(inject) => <InjectSummary inject={inject}/>
    :fact(fact) => <FactSummary fact={fact}/>
    :action(action) => <ActionSummary action={action}/>
    :consequence(consequence) => <ConsequenceSummary consequence={consequence}/>
  }
}

view InjectSummary(inject: Inject) {
  <div class="row channel-{inject.channel.name}">
    <ChannelIcon channel={inject.channel}/>
    <h3>{inject.title}</h3>
    <span class="timing">{timing_text(workshop.draft, inject.timing)}</span>
    if inject.is_urgent { <span class="badge danger">"Urgent"</span> }
    <Limit times={inject.times_at_most}/>
    if inject.comes_back_after is some(interval) {
      <span class="badge repeats">"Comes back after {clock_text(interval)}"</span>
    }
  </div>
  <p>{inject.words}</p>
  <div class="terms">
    <States label={if inject.waits { "Waits for" } else { "Only while" }} states={inject.needs}/>
    if not inject.answers.is_empty() { <small>"Answered by"</small> }
    for position, id in inject.answers key position {
      <span class="badge">{title_of(workshop.draft, id)}</span>
    }
  </div>
}

view FactSummary(fact: Fact) {
  <h3>{fact.name}</h3>
  <div class="terms">
    <small>"Starts as"</small>
    <span class="state" class.trouble={fact.starts_in_trouble}>
      {fact.words(fact.starts_in_trouble)}
    </span>
    <small>"and can become"</small>
    <span class="state" class.trouble={not fact.starts_in_trouble}>
      {fact.words(not fact.starts_in_trouble)}
    </span>
  </div>
}

view ActionSummary(action: Action) {
  <div class="row">
    <h3>{action.title}</h3>
    <span class="badge">{action.purpose.label}</span>
    <Limit times={action.times_at_most}/>
  </div>
  <div class="terms"><States label="At once makes" states={action.sets}/></div>
}

view ConsequenceSummary(consequence: Consequence) {
  <div class="row">
    <h3>{consequence.title}</h3>
    <span class="timing">{timing_text(workshop.draft, consequence.timing)}</span>
    <Limit times={consequence.times_at_most}/>
  </div>
  <div class="terms">
    <States label="Only if" states={consequence.needs}/>
    <States label="Makes" states={consequence.sets}/>
  </div>
}

view Limit(times: Times) {
  if times > 1 { <span class="badge repeats">"{times} times at most"</span> }
}

view States(label: Str, states: [State]) {
  if not states.is_empty() { <small>{label}</small> }
  for position, state in states key position {
    <span class="state" class.trouble={state.is_trouble}>{state_text(workshop.draft, state)}</span>
  }
}
