// The five tools over the scene, which change how it's watched.
import icons { Icon }
import ../commands { Command, obey }
import ../play

pub view Toolbar() {
  <div class="toolbar" role="group" aria-label="Ways to watch">
    <Tool command={:thoughts} is_on={play.shows_thoughts}><Icon name={icons.brain}/></Tool>
    <Tool command={:slow_motion} is_on={play.is_slow}><Icon name={icons.snail}/></Tool>
    <Tool command={:pause} is_on={play.is_paused}>
      <Icon name={if play.is_paused { icons.play } else { icons.pause }}/>
    </Tool>
    <Tool command={:start_over}><Icon name={icons.skip_back}/></Tool>
    <Tool command={:go_back} is_barred={not play.can_go_back}><Icon name={icons.history}/></Tool>
  </div>
}

// One that's barred can still be pressed too, and says why it does nothing.
view Tool(command: Command, is_on: Bool? = none, is_barred: Bool = false, children: view()) {
  <button
    class.go-back={command == :go_back}
    aria-label={command.label}
    data-tip={command.label}
    data-tip-keys={if command.key.is_empty() { none } else { some(command.key.upper_ascii()) }}
    aria-pressed={is_on}
    aria-disabled={if is_barred { some(true) } else { none }}
    on.click={obey(command)}
  >
    children()
    <span>{command.label}</span>
  </button>
}
