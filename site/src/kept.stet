// What outlasts a reload. The page has its own copies, and only ever adds to them, so it loses
// nothing if the browser's storage fails or is spoiled.
import storage
import ./rules/best { Best }
import ./rules/sights { Sight }
import ./rules/watch { Watch }

live saved_best =
  storage.slot("wyvern-best", Best(), shows_notice: false, on.outside_change: catch_up())

live saved_seen =
  storage.slot("wyvern-seen", Set<Sight>(), shows_notice: false, on.outside_change: catch_up())

pub var best = @saved_best.value
pub var seen = @saved_seen.value

pub live has_failed = @saved_best.has_failed or @saved_seen.has_failed

fn catch_up() {
  @best.merge(@saved_best.value)
  for sight in @saved_seen.value { @seen.add(sight) }
}

// Returns whether the watch is a new best.
pub fn record(watch: Watch) -> Bool {
  // A tab that was frozen may have missed another's best.
  @saved_best.read_again()
  catch_up()
  is_new_best = @best.record(watch)
  ours = @best
  @saved_best.change(it => it.merge(ours))
  is_new_best
}

pub fn tick(sight: Sight) {
  @seen.add(sight)
  ours = @seen
  @saved_seen.change(it => {
    for one in ours { it.add(one) }
  })

  catch_up()
}
