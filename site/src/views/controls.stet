// The panel's buttons, the wind's slider and the keys that go with them.
import icons { Icon }
import widgets/shortcuts
import ../kept
import ../play { Command }
import ../rules/wind { WindSpeed }

pub table label_of(command: Command) -> Str {
  :fling_back    => "Fling back"
  :fling_forward => "Fling forward"
  :gust          => "Call a gust"
  :tug           => "Tug her tail"
  :thoughts      => "Read her mind"
  :pause         => "Pause"
  :slow_motion   => "Slow motion"
  :go_back       => "Go back 5 seconds"
  :start_over    => "Start over"
  :night_watch   => "Night watch"
}

pub table key_of(command: Command) -> Str {
  :fling_back    => "b"
  :fling_forward => "f"
  :gust          => "g"
  :tug           => "t"
  :thoughts      => "m"
  :pause         => "p"
  :slow_motion   => "s"
  :go_back       => "r"
  :start_over    => ""
  :night_watch   => "n"
}

pub const keyed_commands: List<shortcuts.Command<Command>> = Command.all.map(
  command => shortcuts.Command { id: command, label: label_of(command), keys: key_of(command) }
)

table wind_name(speed: WindSpeed) -> Str {
  0       => "Dead calm"
  1..=3   => "Light air"
  4..=10  => "Breeze"
  11..=16 => "Strong wind"
  else    => "Gale"
}

pub view StartWatch() {
  <section class="start-watch" aria-label="Keep the village lit until dawn">
    <button
      class="primary"
      aria-label={label_of(:night_watch)}
      aria-keyshortcuts={key_of(:night_watch)}
      data-tip="Keep the village lit until dawn"
      on.click={play.obey(:night_watch)}
    >
      <Icon name={icons.moon}/>
      {label_of(:night_watch)}
      <shortcuts.KeyCaps keys={key_of(:night_watch)}/>
    </button>
    <span class="best-score">
      if kept.best.score is some(score) {
        "Best " <b>"{score.with_commas()}"</b>
      } else {
        "No best yet"
      }
    </span>
    if kept.has_failed {
      <small class="unkept">"This browser won't keep your best or your ticks."</small>
    }
  </section>
}

pub view Mischief() {
  live setting = play.world.wind.setting

  <section aria-label="Disturb her">
    <label for="wind">
      <h2>"Wind"</h2>
      <span class="wind">"{wind_name(@setting)}, {@setting} m/s"</span>
    </label>
    <input
      id="wind"
      type="range"
      aria-label="Wind"
      min="0"
      max="24"
      value={@setting}
      disabled={play.game.watch is not none}
      on.input={play.set_wind(value)}
    />
    <div class="buttons">
      <Prod command={:fling_back}><Icon name={icons.rotate_ccw}/></Prod>
      <Prod command={:fling_forward}><Icon name={icons.rotate_cw}/></Prod>
      <Prod command={:gust}><Icon name={icons.wind}/></Prod>
      <Prod command={:tug}><Icon name={icons.hand}/></Prod>
    </div>
  </section>
}

fn cost_id(command: Command) -> HtmlName { "cost-{command.name}" }

// One that can't be paid for can still be pressed, so that it keeps the focus and says why not.
view Prod(command: Command, children: view()) {
  live move = if play.game.watch is none { none } else { play.move_of(command) }
  live cost = @move.map(move => play.game.cost(move))
  live is_short = @move is some(move) and play.game.answer(move) == :short

  <button
    class.unaffordable={@is_short}
    aria-describedby={@cost.map(_ => cost_id(command))}
    aria-label={label_of(command)}
    aria-keyshortcuts={key_of(command)}
    on.click={play.obey(command)}
  >
    children()
    {label_of(command)}
    <shortcuts.KeyCaps keys={key_of(command)}/>
    if @cost is some(cost) {
      <span class="cost" id={cost_id(command)}>
        <Icon name={if @is_short { icons.zap_off } else { icons.zap }}/>
        "{cost}"
        <span class="sr-only">
          if @is_short { " strength, more than you have" } else { " strength" }
        </span>
      </span>
    }
  </button>
}
