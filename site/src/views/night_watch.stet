// What a watch shows over the scene.
import ../play
import ../refusals
import ../rules/watch { Watch, most_strength, parts_per_strength }

pub view Scoreboard(watch: Watch) {
  // This is rounded down, so that it never shows more than can be paid.
  live tenths = 10 * watch.strength_parts / parts_per_strength

  <div class="scoreboard">
    <dl>
      <div class="time">
        <dt>"Time left"</dt>
        <dd>"{watch.seconds_left() / 60}:{(watch.seconds_left() % 60).zero_pad(2)}"</dd>
      </div>
      <div class="score"><dt>"Score"</dt><dd>"{watch.score().with_commas()}"</dd></div>
      <div class="strength" class.short={refusals.shown.has(:short_of_strength)}>
        <dt>"Strength"</dt>
        <dd>"{@tenths / 10}.{@tenths % 10}"</dd>
      </div>
    </dl>
    <div class="pips" aria-hidden="true">
      for pip in 0..most_strength {
        <div>
          <div
            class.full={@tenths >= 10 * (pip + 1)}
            style.width="{10 * (@tenths - 10 * pip).clamp(0, 10)}%"
          ></div>
        </div>
      }
    </div>
  </div>
}

// This is drawn in free play too, since a screen reader only hears of changes to what's there.
pub view Notices() {
  <div class="notices" role="status" aria-atomic="false">
    if play.game.watch is some(watch) and watch.has_just_begun() {
      // The key has it announced again if a watch is restarted while it's still up.
      <p class="aim" key={play.game_number}>"Keep the village lit until dawn"</p>
    }
    if play.game.watch?.coming_wind() is some(speed) {
      <p class="coming">"{speed} m/s is coming"</p>
    }
    for refusal in refusals.shown { <p class="refusal">{refusal.words}</p> }
  </div>
}
