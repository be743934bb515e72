// The best score of any finished watch.
import json { Json }
import ./watch { Score, Watch }

// There's no score until a watch has been finished.
pub type Best { pub readonly score: Score? = none }
  // The best score never falls.
  claim every method { (@score else -1) >= (old @score else -1) }

pub Best is Json

pub fn Best.new() -> Best { Best {} }

// Returns whether the watch is a new best.
pub fn Best.record(edit self, watch: Watch) -> Bool {
  // It has to be finished, and to be the first or to beat the best. No other changes anything.
  claim result == (watch.is_over() and (old @score is none or (old @score else 0) < watch.score()))
  claim @score == if result { some(watch.score()) } else { old @score }

  if not watch.is_over() or not @is_beaten_by(watch.score()) { return false }
  @score = watch.score()
  true
}

// Takes in a best that was set in another tab, or on another visit.
pub fn Best.merge(edit self, other: Best) {
  claim @score == old @score or @score == other.score
  claim (@score else -1) >= (other.score else -1)

  if other.score is some(score) and @is_beaten_by(score) { @score = score }
}

fn Best.is_beaten_by(self, score: Score) -> Bool {
  best = @score else return true
  score > best
}
