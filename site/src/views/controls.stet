// The panel's buttons and the wind's slider.
import icons { Icon }
import widgets/shortcuts
import ../commands { Command, obey }
import ../kept
import ../play
import ../rules/wind { WindSpeed }

table wind_name(speed: WindSpeed) -> Str {
  0       => "Dead calm"
  1..=3   => "Light air"
  4..=10  => "Breeze"
  11..=16 => "Strong wind"
  else    => "Gale"
}

pub view StartWatch() {
  <section class="start-watch" aria-label="Keep the village lit until dawn">
    <button
      class="primary"
      aria-label={Command.night_watch.label}
      aria-keyshortcuts={Command.night_watch.key}
      data-tip="Keep the village lit until dawn"
      on.click={obey(:night_watch)}
    >
      <Icon name={icons.moon}/>
      {Command.night_watch.label}
      <shortcuts.KeyCaps keys={Command.night_watch.key}/>
    </button>
    <span class="best-score">
      if kept.best.score is some(score) {
        "Best " <b>"{score.with_commas()}"</b>
      } else {
        "No best yet"
      }
    </span>
    if kept.has_failed {
      <small class="unkept">"This browser won't keep your best or your ticks."</small>
    }
  </section>
}

pub view Mischief() {
  live setting = play.world.wind.setting

  <section aria-label="Disturb her">
    <label for="wind">
      <h2>"Wind"</h2>
      <span class="wind">"{wind_name(@setting)}, {@setting} m/s"</span>
    </label>
    <input
      id="wind"
      type="range"
      aria-label="Wind"
      min="0"
      max="24"
      value={@setting}
      disabled={play.game.watch is not none}
      on.input={_ = play.attempt(:set_wind(value))}
    />
    <div class="buttons">
      <Prod command={:fling_back}><Icon name={icons.rotate_ccw}/></Prod>
      <Prod command={:fling_forward}><Icon name={icons.rotate_cw}/></Prod>
      <Prod command={:gust}><Icon name={icons.wind}/></Prod>
      <Prod command={:tug}><Icon name={icons.hand}/></Prod>
    </div>
  </section>
}

fn cost_id(command: Command) -> HtmlName { "cost-{command.name}" }

// One that can't be paid for can still be pressed, so that it keeps the focus and says why not.
view Prod(command: Command, children: view()) {
  live move = if play.game.watch is none { none } else { command.move }
  live cost = @move.map(move => play.game.cost(move))
  live is_short = @move is some(move) and play.game.answer(move) == :short

  <button
    class.unaffordable={@is_short}
    aria-describedby={@cost.map(_ => cost_id(command))}
    aria-label={command.label}
    aria-keyshortcuts={command.key}
    on.click={obey(command)}
  >
    children()
    {command.label}
    <shortcuts.KeyCaps keys={command.key}/>
    if @cost is some(cost) {
      <span class="cost" id={cost_id(command)}>
        <Icon name={if @is_short { icons.zap_off } else { icons.zap }}/>
        "{cost}"
        <span class="sr-only">
          if @is_short { " strength, more than you have" } else { " strength" }
        </span>
      </span>
    }
  </button>
}
