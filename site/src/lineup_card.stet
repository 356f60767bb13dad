// The part of the card on which the viewer draws up a line-up, and runs it.
import icons { Icon }
import ./canvas
import ./controls
import ./lineup { Change }
import ./report { Entry, StagingReport }
import ./words

pub view LineUpCard(staging: StagingReport) {
  <section class="line-up" class.locked={staging.is_locked} aria-label="The line-up">
    <header>
      <h3>"Line-up"</h3>
      <span class="progress">{words.progress(staging.progress)}</span>
      <button
        class="primary small"
        disabled={staging.entries.is_empty()}
        on.click={controls.obey(:go_or_stop)}
      >
        if staging.is_locked { "Stop" } else { "Go" }
      </button>
    </header>
    // The list takes the focus when a party goes with its buttons.
    <ul tabindex="-1">
      for entry in staging.entries { <EntryRow entry={entry} is_locked={staging.is_locked}/> }
      <li>
        <span>
          "undecided"
          if not staging.entries.any(entry => entry.has_alpha) {
            <Icon name={icons.crown} role="img" aria-label="with the alpha"/>
          }
        </span>
        <b>"{staging.undecided}"</b>
      </li>
    </ul>
  </section>
}

view EntryRow(entry: Entry, is_locked: Bool) {
  live name = entry.name.text()

  <li class="for-{entry.name.species.name}">
    <span>{@name}</span>
    <ChangeButton
      label="The alpha goes with the {@name}"
      data-tip={if entry.has_alpha { "Leave the alpha undecided" } else { "Put the alpha here" }}
      aria-pressed={entry.has_alpha}
      disabled={is_locked}
      change={:put_alpha(if entry.has_alpha { none } else { entry.tree })}
    >
      <Icon name={icons.crown}/>
    </ChangeButton>
    <ChangeButton
      label="One fewer for the {@name}"
      disabled={is_locked}
      change={:remove(entry.tree)}
    >
      <Icon name={icons.minus}/>
    </ChangeButton>
    <b>"{entry.supporters}"</b>
    <ChangeButton label="One more for the {@name}" disabled={is_locked} change={:add(entry.tree)}>
      <Icon name={icons.plus}/>
    </ChangeButton>
  </li>
}

view ChangeButton(label: Str, change: Change, children: view(), ...button) {
  <button class="ghost icon" aria-label={label} on.click={canvas.ask(:change(change))} ...>
    children()
  </button>
}
