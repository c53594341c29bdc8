// Decides which recorded label a live one is, looking both ways: it has to be that label's clear
// best match too.
import ./likeness { Likeness, Points, Topic, likeness, margin, same_label }

pub type Match =
  | clear(recorded: Size)
  | tied(recorded: Size, rival: Size)       // Another recorded label is about as good.
  | contested(recorded: Size, rival: Size)  // Another live label is about as good.
  | unmatched

pub fn leads(points: Points, rival_points: Points) -> Bool { points >= rival_points + margin }

// `scores` compares the live label with each recorded one. `live` has every live label that's
// known, and may include this one.
pub fn find(topic: Topic, scores: [Likeness], recorded: [Topic], live: [Topic]) -> Match {
  require scores.size == recorded.size
  claim if result is :clear(at) { at < scores.size and scores[at].is_plausible }
  claim if result is :clear(at) {
    every other in 0..scores.size {
      other == at or scores[other].points + margin <= scores[at].points
    }
  }

  claim if result is :clear(at) {
    every other in live {
      other.label == topic.label
        or likeness(other, recorded[at]).points + margin <= scores[at].points
    }
  }

  // It doesn't refuse a label that clearly leads both ways.
  claim every at in 0..scores.size {
    if scores[at].is_plausible
        and (every other in 0..scores.size {
          other == at or scores[other].points + margin <= scores[at].points
        })
        and (every other in live {
          other.label == topic.label
            or likeness(other, recorded[at]).points + margin <= scores[at].points
        }) {
      result == :clear(at)
    }
  }

  // No other live label can take a recorded one away from its very self.
  claim every at in 0..scores.size {
    if recorded[at].label == topic.label
        and scores[at] == Likeness { points: same_label, is_plausible: true }
        and (every other in 0..scores.size {
          other == at or scores[other].points + margin <= same_label
        }) {
      result == :clear(at)
    }
  }

  best = best_plausible(scores) else return :unmatched
  points = scores[best].points
  var contender: Size? = none
  for at, other in live {
    if other.label == topic.label { continue }
    rival_points = likeness(other, recorded[best]).points
    if leads(rival_points, points) { return :unmatched }  // It belongs to that other label.
    if not leads(points, rival_points) { contender = at }
  }

  for at, score in scores {
    if at != best and not leads(points, score.points) { return :tied(best, at) }
  }

  if contender is some(rival) { :contested(best, rival) } else { :clear(best) }
}

fn best_plausible(scores: [Likeness]) -> Size? {
  claim (result is none) == scores.all(score => not score.is_plausible)
  claim if result is some(at) { at < scores.size and scores[at].is_plausible }
  claim if result is some(at) {
    every score in scores {
      if score.is_plausible { score.points <= scores[at].points }
    }
  }

  var best: Size? = none
  for at, score in scores {
    if not score.is_plausible { continue }
    if best is some(leader) and scores[leader].points >= score.points { continue }
    best = at
  }

  best
}
