// Names compete for room on the map. This module decides who gets it.

import ./geometry { Rect }
import ./index { Index, Part }

// Who keeps a place when there's room for only one. The first field that differs decides.
pub data Rank { is_pinned: Bool = false, importance: Int = 0, is_peak: Bool = false }
pub Rank is Ordered

// A spot that a name may take. Its footprint includes the room that it needs around it.
pub data Bid { footprint: Rect, cost: F64 }

// A feature's rank and its bids, with the cheapest first. A feature with no name has no bids,
// and a pinned name has just one.
pub data Entrant { rank: Rank, bids: List<Bid> }

// Which of its bids an entrant got, if any.
pub type Choice = Size?

pub type Contest { pub readonly entrants: List<Entrant>, index: Index }

pub fn Contest.new(take entrants: List<Entrant>) -> Contest {
  index = Index.new(entrants.map(entrant => entrant.bids.map(bid => bid.footprint.bounds)))
  Contest { entrants, index }
}

fn Contest.footprint(self, bid: Part) -> Rect { @entrants[bid.feature].bids[bid.number].footprint }

// Returns the entrants whose choices overlap a bid.
fn Contest.blockers(self, choices: [Choice], bid: Part) -> List<Size> {
  footprint = @footprint(bid)
  var found = List<Size>()
  for other in @index.parts_in(footprint.bounds) {
    if choices[other.feature] == other.number and footprint.overlaps(@footprint(other)) {
      found.push(other.feature)
    }
  }

  found
}

// Gives each pin its place, and each other entrant its first bid that's still free, from the
// highest rank down.
pub fn Contest.settle(self) -> List<Choice> {
  var choices = List<Choice>.filled(@entrants.size, none)
  var turns = List.filled_by(@entrants.size, feature => feature)
  turns.sort_by(feature => (@entrants[feature].rank, -feature))
  for feature in reverse turns {
    is_pinned = @entrants[feature].rank.is_pinned
    choices[feature] = if is_pinned { 0 } else { @first_free_bid(choices, feature) }
  }

  choices
}

fn Contest.first_free_bid(self, choices: [Choice], feature: Size) -> Choice {
  for number in 0..@entrants[feature].bids.size {
    if @blockers(choices, Part { feature, number }).is_empty() { return number }
  }

  none
}

// Returns the entrants that kept this one off the map. Lesser ones may lie on its bids too, but
// they only took room that it couldn't use.
pub fn Contest.winners_over(self, choices: [Choice], feature: Size) -> List<Size> {
  var winners = List<Size>()
  for number in 0..@entrants[feature].bids.size {
    for other in @blockers(choices, Part { feature, number }) {
      if @entrants[other].rank >= @entrants[feature].rank { winners.push_unique(other) }
    }
  }

  winners.sorted()
}
