import widgets/shortcuts
import widgets/toasts
import widgets/tooltips
import ./commands { keyed_commands, obey }
import ./play
import ./views/checklist { Checklist }
import ./views/controls { Mischief, StartWatch }
import ./views/dawn_card { DawnCard }
import ./views/night_watch { Notices, Scoreboard }
import ./views/readings { Readings }
import ./views/stage { Stage }
import ./views/toolbar { Toolbar }

view Page() {
  var listener = shortcuts.Listener()

  fn hear(key: KeyEvent) {
    if not key.repeat and @listener.press(key, keyed_commands) is some(command) { obey(command) }
  }

  <main class="dark" on.keydown={hear(event)}>
    <div class="stage">
      <Stage/>
      <hgroup class.sr-only={play.game.watch is not none}>
        <h1>"Wyvern on the Turbine"</h1>
        <p>"She only wants a nap."</p>
      </hgroup>
      if play.game.watch is some(watch) { <Scoreboard watch={watch}/> }
      <Toolbar/>
      <Notices/>
      <footer>
        <p class="caption" role="status">{play.narrator.caption.words}</p>
        if play.shows_thoughts {
          <p>"Each perch shows the seconds she expects it to stay level."</p>
        }
      </footer>
    </div>
    <aside>
      <StartWatch/>
      <Mischief/>
      <Readings/>
      <Checklist/>
    </aside>
    if play.dawn is some(dawn) { <DawnCard dawn={dawn}/> }
    <toasts.ToastList/>
    <tooltips.Tooltips popup_class="tooltip-box"/>
  </main>
}
