// The card that follows the watched troop's decision, vote by vote.
import icons { Icon }
import ./controls
import ./lineup_card { LineUpCard }
import ./record_card { RecordCard }
import ./report { Report, StagingReport }
import ./words

pub view Card(report: Report, staging: StagingReport) {
  <aside class="troop glass" class.staging={controls.is_staging} aria-label="The watched troop">
    <header>
      <h2>"Watching a troop of {report.size}"</h2>
      <button
        class="small"
        disabled={not report.can_be_called}
        on.click={controls.obey(:call_home)}
      >
        "Call home"
      </button>
    </header>
    // The live count comes last, since its height is always changing.
    if controls.is_staging { <LineUpCard staging={staging}/> }
    if staging.runs > 0 { <RecordCard staging={staging}/> }
    <section class="live" aria-label="The live count">
      if controls.is_staging { <h3>"Now"</h3> }
      <LiveCount report={report}/>
    </section>
  </aside>
}

view LiveCount(report: Report) {
  <p>{words.mood(report.mood)}</p>
  if not report.parties.is_empty() {
    <ul>
      for number, party in report.parties key number {
        <li class="for-{party.name.species.name}">
          <span>
            {party.name.text()}
            if party.has_alpha {
              <Icon
                name={icons.crown}
                role="img"
                aria-label="with the alpha"
                data-tip="The alpha is in this party"
              />
            }
          </span>
          if party.is_felled {
            <em>"felled"</em>
          } else if party.supporters == 0 {
            <em>"turned back"</em>
          } else {
            <Heads count={party.supporters}/>
          }
        </li>
      }
      if report.undecided > 0 {
        <li><span>"undecided"</span><Heads count={report.undecided}/></li>
      }
    </ul>
  }
  if words.side_taken(report) is some(side) { <div class="side-taken">{side}</div> }
}

view Heads(count: Size) {
  <span class="heads">
    for head in 0..count key head { <i></i> }
  </span>
  <b>"{count}"</b>
}
