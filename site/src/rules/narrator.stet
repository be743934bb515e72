// The caption: what there is to say of her, and when it's said.
import ./clock { step_seconds, steps_per_second }
import ./forecast { is_level }
import ./mind { Activity }
import ./world { World }

pub table Caption | words: Str {
  claws_in        | "That is her tail. She digs her claws in."
  kite            | "She is not a kite."
  asleep          | "She's fast asleep."
  clinging        | "She clings on with both feet."
  dozing          | "This will do. Her eyelids droop…"
  waiting         | "She waits for her perch to come level."
  clambering      | "She clambers toward a better perch."
  hanging         | "She hangs by one foot."
  torn_off        | "That was more than she could hold!"
  gave_up         | "Nothing in reach will stay level. She lets go."
  circling        | "She circles back, eyeing the blades."
  landing         | "She's picked a perch, and swoops in."
  missed          | "Too fast! She missed her perch."
}

// She's often at rest for just a moment between two moves. It takes half a second to be worth
// saying that she waits or dozes.
const settling_steps = steps_per_second / 2

// Keeps each caption up for long enough to be read.
pub type Narrator {
  pub readonly caption: Caption,
  seconds_left: F64 = 0.0,
  // What she was doing at the last step, what could be said of her then, and for how many steps
  // that had been so.
  activity: Activity,
  latest: Caption,
  steps_unchanged: Int = 0,
}
  // These carry observe's claims from one step of a clamber or a hang to the next.
  claim if @activity is :clambering(_) { @caption is :clambering | :claws_in }
  claim if @activity is :hanging(_) { @caption is :hanging | :claws_in }

pub fn Narrator.new(world: World) -> Narrator {
  caption = describe(world)
  Narrator { caption, activity: world.wyvern.activity, latest: caption }
}

// This is called once after each of the world's steps. A fall or a miss is news that can't wait,
// and nor can the start of a clamber or a hang.
pub fn Narrator.observe(edit self, world: World) {
  // While she's clambering or hanging, the caption says so, unless it's about her tail.
  claim if world.wyvern.activity is :clambering(_) { @caption is :clambering | :claws_in }
  claim if world.wyvern.activity is :hanging(_) { @caption is :hanging | :claws_in }

  (activity, latest) = (world.wyvern.activity, describe(world))
  is_news = activity is :falling(_) | :missed
  is_setting_off = (activity is :clambering(_) and @activity is not :clambering(_))
    or (activity is :hanging(_) and @activity is not :hanging(_))
  @seconds_left -= step_seconds
  @steps_unchanged = if latest == @latest { @steps_unchanged + 1 } else { 0 }
  @activity = activity
  @latest = latest

  if latest is :waiting | :dozing and @steps_unchanged < settling_steps { return }
  if latest != @caption and (@seconds_left <= 0.0 or is_news or is_setting_off) {
    @caption = latest
    @seconds_left = if is_news { 2.2 } else { 0.7 }
  }
}

fn describe(world: World) -> Caption {
  wyvern = world.wyvern
  around = world.surroundings()
  if around.tail_pull is not none {
    return if wyvern.feet.is_touching() { :claws_in } else { :kite }
  }

  match wyvern.activity {
    :resting(_) if wyvern.is_asleep() => :asleep
    :resting(_) if wyvern.is_clinging() => :clinging
    :resting(perch) if is_level(world.turbine.rotor, perch) => :dozing
    :resting(_) => :waiting
    :clambering(_) => :clambering
    :hanging(_) => :hanging
    :falling(:torn_off) => :torn_off
    :falling(:gave_up) => :gave_up
    :circling => :circling
    :landing(_) => :landing
    :missed => :missed
  }
}
