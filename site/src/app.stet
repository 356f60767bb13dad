// The page: the savanna, with the words and the controls that lie over it.
import widgets/shortcuts
import widgets/tooltips { Tooltips }
import ./canvas { Canvas, Clearing }
import ./card { Card }
import ./controls { Controls }
import ./council { Council }
import ./help { Help }
import ./session { Session }
import ./staging { Staging }
import ./troop { Troop }
import ./words
import ./world { World }

// What's claimed of `speak_for` and `decide` is true of every vote, since the page has no other way
// to propose a tree or to join a party.
claim never uses Council.propose except [Troop.speak_for]
claim never uses Council.back except [Troop.speak_for, troop.decide]

// Nor has it any way to leave a party, but by turning back alone, by losing its tree or by a call.
claim never uses Council.withdraw except [troop.hope]
claim never uses Council.dissolve except [Troop.forget]
claim never uses Troop.forget except [World.fell]

// Only the viewer calls a troop home, and only that abandons a run.
claim never uses Troop.call_home except [World.call_home]
claim never uses World.call_home except [Session.grant]
claim never uses Staging.abandon_run except [World.call_home]

// A line-up sets out only as the staging has it.
claim never uses Troop.stage except [Staging.step]

view Page() {
  var keys = shortcuts.Listener()

  // A held key goes on turning the angle, but it mustn't switch Pause on and off.
  fn obey_key(event: KeyEvent) {
    order = @keys.press(event, controls.commands) else return
    if not event.repeat or order is :widen(_) { controls.obey(order) }
  }

  <main class="dark" on.keydown={obey_key(event)}>
    <Canvas/>
    <header>
      <h1>"The Troop Makes Up Its Mind"</h1>
      <ul class="legend">
        <li><i class="key gold"></i>"compromise"</li>
        <li><i class="key parting"></i>"where it broke"</li>
        <li><i class="key sides"></i>"sides taken"</li>
        <li class="minor"><i class="key retreat"></i>"turned back"</li>
      </ul>
      if canvas.totals is some(totals) { <p class="totals">{words.totals(totals)}</p> }
    </header>
    <div class="middle">
      if canvas.report is some(report) and canvas.staging_report is some(staging) {
        <Card report={report} staging={staging}/>
      }
      <Clearing/>
    </div>
    <Controls/>
    if canvas.has_gpu == false {
      <p class="apology glass" role="alert">"This page needs WebGPU."</p>
    }
    if controls.shows_help { <Help on.close={controls.obey(:show_help(false))}/> }
    <Tooltips/>
  </main>
}
