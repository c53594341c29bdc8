// Decides which recorded label a live one is, looking both ways: it has to be that label's clear
// best match too.
import ./likeness { Likeness, Points, Topic, likeness, margin, paired, same_label }

pub type Match =
  | clear(recorded: Size)
  | tied(recorded: Size, rival: Size)       // Another recorded label is about as good.
  | contested(recorded: Size, rival: Size)  // Another live label is about as good.
  | unmatched

pub fn leads(points: Points, rival_points: Points) -> Bool { points >= rival_points + margin }

// `scores` compares the live label with each recorded one. `live` has every live label that's
// known, and may include this one.
pub fn find(topic: Topic, scores: [Likeness], recorded: [Topic], live: [Topic]) -> Match {
  require scores.size == recorded.size
  claim if result is :clear(at) { at < scores.size and scores[at].is_plausible }
  claim if result is :clear(at) {
    every other in 0..scores.size {
      other == at or scores[other].points + margin <= scores[at].points
    }
  }

  claim if result is :clear(at) {
    every other in live {
      other.label == topic.label
        or likeness(other, recorded[at]).points + margin <= scores[at].points
    }
  }

  // It doesn't refuse a label that clearly leads both ways.
  claim every at in 0..scores.size {
    if scores[at].is_plausible
        and (every other in 0..scores.size {
          other == at or scores[other].points + margin <= scores[at].points
        })
        and (every other in live {
          other.label == topic.label
            or likeness(other, recorded[at]).points + margin <= scores[at].points
        }) {
      result == :clear(at)
    }
  }

  // No other live label can take a recorded one away from its very self.
  claim every at in 0..scores.size {
    if recorded[at].label == topic.label
        and scores[at] == Likeness { points: same_label, is_plausible: true }
        and (every other in 0..scores.size {
          other == at or scores[other].points + margin <= same_label
        }) {
      result == :clear(at)
    }
  }

  // Nor can another rewording take it away from a label that it's paired with.
  claim every at in 0..scores.size {
    if scores[at].is_plausible
        and scores[at].points >= paired
        and (every other in 0..scores.size {
          other == at or scores[other].points + margin <= paired
        })
        and (every other in live {
          other.label == topic.label
            or (other.label != recorded[at].label and not recorded[at].is_paired_with(other.label))
        }) {
      result == :clear(at)
    }
  }

  best = best_plausible(scores) else return :unmatched
  points = scores[best].points
  var contender: Size? = none
  for at, other in live {
    if other.label == topic.label { continue }
    rival_points = likeness(other, recorded[best]).points
    if leads(rival_points, points) { return :unmatched }  // It belongs to that other label.
    if not leads(points, rival_points) { contender = at }
  }

  for at, score in scores {
    if at != best and not leads(points, score.points) { return :tied(best, at) }
  }

  if contender is some(rival) { :contested(best, rival) } else { :clear(best) }
}

// Returns what `find` would for each live label. The rows of a table differ in their numbers, so
// most pairs needn't be scored. `may_match` takes a recorded position and a live one, and a pair
// that it refuses is nothing alike.
pub fn find_all(
  recorded: [Topic],
  live: [Topic],
  may_match: fn(Size, Size) -> Bool,
) -> List<Match> {
  everything: List<Size> = List.filled_by(recorded.size, at => at)
  by_identifiers = everything.group_by(at => recorded[at].identifiers())
  unnumbered = by_identifiers.get(List<Text>()) else List<Size>()

  // A recorded label's strongest rival is always one of the two live ones that are most like it.
  var leaders = List.filled(recorded.size, List<Candidate>())
  var shortlists = List<List<Candidate>>()
  for new, topic in live {
    identifiers = topic.identifiers()
    possible = if identifiers.is_empty() {
      copy everything
    } else {
      ((by_identifiers.get(identifiers) else List<Size>())[..] + unnumbered[..]).sorted()
    }

    candidates = possible
      .filter(at => may_match(at, new))
      .map(at => Candidate { recorded: at, live: new, score: likeness(topic, recorded[at]) })
      .filter(candidate => candidate.score.points > 0)
    for candidate in candidates {
      edit best = leaders[candidate.recorded]
      if best is [_, second] and second.score.points >= candidate.score.points { continue }
      best.push(candidate)
      best.sort_by(leader => -leader.score.points)
      best.truncate(2)
    }

    shortlists.push(shortlist(candidates))
  }

  List.filled_by(live.size, new => {
    candidates = shortlists[new]
    rivals =
      candidates.flat_map(candidate => leaders[candidate.recorded].map(leader => leader.live))
    found = find(
      live[new],
      candidates.map(candidate => candidate.score),
      candidates.map(candidate => recorded[candidate.recorded]),
      rivals.map(rival => live[rival]),
    )

    match found {
      :clear(at) => Match.clear(candidates[at].recorded)
      :tied(at, rival) => :tied(candidates[at].recorded, candidates[rival].recorded)
      :contested(at, rival) => :contested(candidates[at].recorded, rivals[rival])
      :unmatched => :unmatched
    }
  })
}

// Keeps the best match and its strongest rival, which are all that `find` goes by.
fn shortlist(candidates: [Candidate]) -> List<Candidate> {
  best = candidates[best_plausible(candidates.map(candidate => candidate.score)) else return []]
  others = candidates.filter(other => other.recorded != best.recorded)
  if others.max_by(other => other.score.points) is some(rival) { [best, rival] } else { [best] }
}

// The positions of a pair of labels that are somewhat alike.
data Candidate { recorded: Size, live: Size, score: Likeness }

fn best_plausible(scores: [Likeness]) -> Size? {
  claim (result is none) == scores.all(score => not score.is_plausible)
  claim if result is some(at) { at < scores.size and scores[at].is_plausible }
  claim if result is some(at) {
    every score in scores {
      if score.is_plausible { score.points <= scores[at].points }
    }
  }

  var best: Size? = none
  for at, score in scores {
    if not score.is_plausible { continue }
    if best is some(leader) and scores[leader].points >= score.points { continue }
    best = at
  }

  best
}
