// The notices that say why something wasn't done.

// They're shown in this order, whichever came first.
pub table Refusal   | words: Str {
  short_of_strength | "Not enough strength"
  no_going_back     | "No going back in a watch"
}

// That's by the visitor's clock, so it runs out in a pause too.
const time_shown = 1.5s

// Each one that has come within that time, oldest first. One that came twice is here twice.
var recent = List<Refusal>()

pub live shown = Refusal.all.filter(refusal => @recent.has(refusal))

pub action show(refusal: Refusal) {
  overlap if running

  @recent.push(refusal)
  await sleep(time_shown)
  _ = @recent.remove(0)
}

pub fn clear() {
  show.stop()
  @recent.clear()
}
