// The things to try, ticked off as they're seen.
import icons { Icon }
import ../kept
import ../rules/sights { Sight }

pub view Checklist() {
  <section aria-label="Things to try">
    <header>
      <h2>"Things to try"</h2>
      <span class="tally">"{kept.seen.size} of {Sight.all.size}"</span>
    </header>
    for sight in Sight.all {
      is_seen = kept.seen.has(sight)
      <details name="sight" class.seen={is_seen}>
        <summary>
          <Icon name={if is_seen { icons.circle_check } else { icons.circle }}/>
          {sight.title}
          if is_seen { <span class="sr-only">"(done)"</span> }
        </summary>
        <p>{sight.tip}</p>
      </details>
    }
    if kept.seen.size == Sight.all.size {
      <p class="ending">"That's everything. Now drop the wind, and let the poor creature sleep."</p>
    }
  </section>
}
