// The dialog that explains the world and lists the keys.
import widgets/dialog { Dialog }
import widgets/shortcuts
import ./controls

pub view Help(on.close) {
  <Dialog aria-label="How baboons decide" on.close={on.close()}>
    // Otherwise the focus would go to Close, and scroll a long dialog to its end.
    <h2 tabindex="-1" autofocus>"How baboons decide"</h2>
    <p>
      "A hungry baboon proposes a tree by walking toward it and looking back. While the proposals "
      "point roughly the same way, the undecided take a middle course, and leave gold tracks."
    </p>
    <p>
      "The nearer they come, the wider the angle grows. At the dashed curve it passes the angle "
      "that you've set, and they pick the direction with the most supporters. Parties count "
      "together only if they all fit within that angle, and chance settles a tie."
    </p>
    <p>
      "The silver-maned alpha, whose party has a crown on the card, counts as one, like anyone "
      "else. A proposer who attracts nobody turns back."
    </p>
    <p>"Try changing the angle, sweeping the tracks away, and running fast forward."</p>
    <p>
      "When a follower picks a side, the card says what it kept and dropped, with their supporters "
      "just then. Two trees of one fruit get letters, on the card and at the trees."
    </p>
    <h3>"Calling a troop home"</h3>
    <p>
      "Call home, on the card, cuts the watched troop's journey short, even in a pause. Its "
      "proposals end, everyone trots back to the rock, and whoever hasn't eaten goes without. Once "
      "they're all home, they carry on as usual. A staged run that's called home isn't recorded."
    </p>
    <h3>"Staging a debate"</h3>
    <p>
      "Pick Stage, and tap a ringed tree to add a supporter for it. On the card, a party's buttons "
      "add or remove one, and its crown puts the alpha in it or leaves the alpha undecided. There "
      "can be four parties, and someone has to stay undecided."
    </p>
    <p>
      "Press Go. Once the troop is home and those needed are hungry, they set out together, again "
      "and again until you press Stop. The line-up is locked till then, but you can change the "
      "angle. Felling one of its trees, or watching another troop, stops it too."
    </p>
    <p>
      "The record has the last five runs, newest first: the angle, each party's final count, and "
      "how far from the rock the first compromise broke. The single largest party wins a run. Any "
      "change to the line-up clears the record."
    </p>
    <div class="keys">
      <p>
        "Tab to the savanna, and a cross appears. The arrow keys roam, + and - zoom, and Enter or "
        "Space plants, fells, watches or adds a supporter at the cross."
      </p>
      <shortcuts.Sheet commands={controls.commands}/>
    </div>
    <footer><button class="primary" on.click={on.close()}>"Close"</button></footer>
  </Dialog>
}
