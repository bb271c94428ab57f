// The chart of a drill. Each mark says in words what it shows, for tooltips and screen readers.
import ../rules/debrief
import ../rules/drill { Drill }
import ../rules/forecast
import ../rules/script { Script }
import ./parts { ChannelIcon }
import ../rules/lanes { Lane, Shape }
import ../rules/seconds { clock_text }
import ../rules/story
import ../rules/wording { card_title }
import ./story_list { StoryList }

fn percent(seconds: Int, end: Int) -> F64 { F64(seconds) * 100.0 / F64(max(end, 1)) }

pub view Timeline(drill: Drill) {
  <Chart drill={drill}>
    <Lanes title="The system" rows={lanes.of_facts(drill)} end={drill.now}/>
    <Lanes title="The news" rows={lanes.of_clues(drill)} end={drill.now}/>
    <Lanes title="The team" rows={lanes.of_actions(drill)} end={drill.now}/>
  </Chart>
  <ul class="legend" aria-hidden="true">
    for shape in Shape.all {
      <li><i class="shape-{shape.name}" class.point={shape.is_point}></i>{shape.label}</li>
    }
    <li><i class="skip"></i>"Skipped"</li>
  </ul>
}

pub view Forecast(script: Script) {
  live drill = forecast.if_nobody_acts(script)

  <Chart drill={@drill}>
    <div class="lane news">
      <h3>"The news"</h3>
      <div class="track">
        for clue in debrief.clues(@drill) {
          reading = clue.reading() else continue
          description = "{clock_text(reading.at)} {card_title(script, clue.card)}"
          <span
            class="pin channel-{clue.inject.channel.name}"
            role="img"
            aria-label={description}
            data-tip={description}
            style.left="{percent(reading.at, @drill.now)}%"
          >
            <ChannelIcon channel={clue.inject.channel}/>
          </span>
        }
      </div>
    </div>
    <Lanes title="The system" rows={lanes.of_facts(@drill)} end={@drill.now}/>
  </Chart>
  <details>
    <summary>"The same, minute by minute"</summary>
    <StoryList lines={story.tell(@drill).filter(it => it.strand != :backstage)}/>
  </details>
}

view Chart(drill: Drill, children: view()) {
  <div class="panel chart">
    <div class="axis" aria-hidden="true">
      for position, skip in debrief.skips(drill) key position {
        <i
          class="skip"
          style.left="{percent(skip.from, drill.now)}%"
          style.width="{percent(skip.to - skip.from, drill.now)}%"
        ></i>
      }
      for tick in lanes.ticks(drill.now) {
        <div class="tick" style.left="{percent(tick, drill.now)}%">
          <time>{clock_text(tick)}</time>
        </div>
      }
    </div>
    children()
  </div>
}

view Lanes(title: Str, rows: [Lane], end: Int) {
  if rows.is_empty() { return }
  <h3>{title}</h3>
  for row, lane in rows key row {
    <div class="lane">
      <span>{lane.title}</span>
      <div class="track">
        for position, mark in lane.marks key position {
          <i
            class="shape-{mark.shape.name}"
            class.point={mark.shape.is_point}
            role="img"
            aria-label={mark.description()}
            data-tip={mark.description()}
            style.left="{percent(mark.from, end)}%"
            style.width="{percent(mark.to - mark.from, end)}%"
          >
            <b>{mark.text}</b>
          </i>
        }
      </div>
    </div>
  }
}
