// The card that ends a watch.
import widgets/dialog
import widgets/shortcuts
import ../commands { keyed_commands, obey }
import ../kept
import ../play { Dawn }
import ../rules/watch { rank }

pub view DawnCard(dawn: Dawn) {
  var listener = shortcuts.Listener()

  // The page doesn't hear the keys that are pressed in a dialog.
  fn hear(key: KeyEvent) {
    if not key.repeat and @listener.press(key, keyed_commands) == :night_watch {
      obey(:night_watch)
    }
  }

  <dialog.AlertDialog
    class="dawn"
    aria-labelledby="dawn-title"
    aria-describedby="dawn-result"
    on.close={obey(:start_over)}
    on.keydown={hear(event)}
  >
    // No button has the focus at first, or one more press meant for a fling would dismiss the card.
    <h2 id="dawn-title" tabindex="-1" autofocus>"Dawn"</h2>
    <div id="dawn-result">
      <p class="rank">{rank(dawn.score)}</p>
      <p class="points">
        <b>"{dawn.score.with_commas()}"</b>
        if dawn.score == 1 { " point" } else { " points" }
      </p>
      <p class="record">
        if dawn.is_new_best { <strong>"New best"</strong> " " }
        if kept.best.score is some(best) { <span>"Best so far: {best.with_commas()}"</span> }
      </p>
    </div>
    <div class="choices">
      <button class="primary" aria-keyshortcuts="n" on.click={obey(:night_watch)}>
        "Another watch"
      </button>
      <button on.click={obey(:start_over)}>"Free play"</button>
    </div>
  </dialog.AlertDialog>
}
