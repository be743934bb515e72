// Which perch she picks.
import ./forecast { Outlook }
import ./perch { Perch, all_perches, rung_count }

// A perch that she can reach, and how long she expects it to stay level.
pub data Prospect { perch: Perch, level_tenths: Int }

// Every perch within her reach, with its forecast.
pub fn prospects(outlook: Outlook) -> List<Prospect> {
  claim every prospect in result {
    outlook.can_reach(prospect.perch)
      and prospect.level_tenths == outlook.level_tenths(prospect.perch)
  }

  claim every perch: Perch {
    if outlook.can_reach(perch) { result.any(prospect => prospect.perch == perch) }
  }

  prove every perch: Perch { all_perches[perch.blade * rung_count + perch.rung] == perch }
  all_perches
    .filter(perch => outlook.can_reach(perch))
    .map(perch => Prospect { perch, level_tenths: outlook.level_tenths(perch) })
}

// The reachable perch that's predicted to stay level longest. Of equals, she takes the least
// effort.
pub fn pick(outlook: Outlook) -> Prospect? {
  claim (result is none) == (every perch: Perch { not outlook.can_reach(perch) })
  claim if result is some(best) {
    outlook.can_reach(best.perch) and best.level_tenths == outlook.level_tenths(best.perch)
  }

  claim if result is some(best) {
    every perch: Perch {
      if outlook.can_reach(perch) { outlook.level_tenths(perch) <= best.level_tenths }
    }
  }

  // She never leaves a perch for one that's no better.
  claim if result is some(best) and outlook.standing_on is some(here) {
    best.perch == here or best.level_tenths > outlook.level_tenths(here)
  }

  // Of equal perches she takes the nearest, or from the air the one closest to the hub.
  claim if result is some(best) {
    every perch: Perch {
      if outlook.can_reach(perch) and outlook.level_tenths(perch) == best.level_tenths {
        match outlook.standing_on {
          some(here) => here.strides_to(best.perch) <= here.strides_to(perch)
          none => best.perch.rung <= perch.rung
        }
      }
    }
  }

  prospects(outlook).max_by(prospect => (prospect.level_tenths, -effort(outlook, prospect.perch)))
}

// From the air, the perches near the hub are the easiest to catch.
fn effort(outlook: Outlook, perch: Perch) -> Int {
  if outlook.standing_on is some(here) { here.strides_to(perch) } else { perch.rung }
}
