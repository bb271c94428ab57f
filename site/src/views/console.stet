// The facilitator's screen during a drill.
import ../rules/drill { Drill }
import ../state/session
import ./action_list { ActionList }
import ./backstage { FactList, UpcomingList }
import ./control_bar { ControlBar }
import ./keys { KeyList }
import ./news_desk { NewsDesk }
import ./notebook { Notebook }
import ./parts { DamageWarning }

pub view DrillConsole(drill: Drill) {
  <main id={keys.resting_place_id} class="console" tabindex="-1">
    <h1 class="sr-only">{drill.script.title}</h1>
    <ControlBar drill={drill}/>
    if not session.is_intact { <DamageWarning/> }
    <div class="desks">
      <div class="desk"><NewsDesk drill={drill}/><Notebook drill={drill}/></div>
      <div class="desk"><ActionList drill={drill}/><KeyList/></div>
      <div class="desk"><FactList drill={drill}/><UpcomingList drill={drill}/></div>
    </div>
  </main>
}
