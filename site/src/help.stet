// The dialog that explains the world and lists the keys.
import widgets/dialog { Dialog }
import widgets/shortcuts
import ./controls

pub view Help(on.close) {
  <Dialog aria-label="How baboons decide" on.close={on.close()}>
    // Otherwise the focus would go to Close, and scroll a long dialog to its end.
    <h2 tabindex="-1" autofocus>"How baboons decide"</h2>
    <p>
      "A hungry baboon proposes a tree by walking toward it and looking back. While the proposals "
      "point roughly the same way, the undecided take a middle course, and leave gold tracks."
    </p>
    <p>
      "The nearer they come, the wider the angle grows. At the dashed curve it passes the angle "
      "that you've set, and they pick the direction with the most supporters. Parties count "
      "together only if they all fit within that angle, and chance settles a tie."
    </p>
    <p>
      "The silver-maned alpha, whose party has a crown on the card, counts as one, like anyone "
      "else. A proposer who attracts nobody turns back."
    </p>
    <p>"Try changing the angle, sweeping the tracks away, and running fast forward."</p>
    <div class="keys">
      <p>
        "Tab to the savanna, and a cross appears. The arrow keys roam, + and - zoom, and Enter or "
        "Space plants, fells or watches at the cross."
      </p>
      <shortcuts.Sheet commands={controls.commands}/>
    </div>
    <footer><button class="primary" on.click={on.close()}>"Close"</button></footer>
  </Dialog>
}
