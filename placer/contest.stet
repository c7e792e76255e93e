// Names compete for room on the map. This module decides who gets it.

import ./geometry { Rect }
import ./index { Index, Part }

// Who keeps a place when there's room for only one. The first field that differs decides.
pub data Rank { is_pinned: Bool = false, importance: Int = 0, is_peak: Bool = false }
pub Rank is Ordered

// A spot that a name may take. Its footprint includes the room that it needs around it.
pub data Bid { footprint: Rect, cost: F64 }

// A feature's rank and its bids, with the cheapest first. A feature with no name has no bids,
// and a pinned name has just one.
pub data Entrant { rank: Rank, bids: List<Bid> }

// Which of its bids an entrant got, if any.
pub type Choice = Size?

pub type Contest { pub readonly entrants: List<Entrant>, index: Index }

pub fn Contest.new(take entrants: List<Entrant>) -> Contest {
  index = Index.new(entrants.map(entrant => entrant.bids.map(bid => bid.footprint.bounds)))
  Contest { entrants, index }
}

fn Contest.footprint(self, bid: Part) -> Rect { @entrants[bid.feature].bids[bid.number].footprint }

// Returns every bid that overlaps this one, whoever made it.
pub fn Contest.overlapping(self, bid: Part) -> List<Part> {
  footprint = @footprint(bid)
  @index.parts_in(footprint.bounds).filter(other => footprint.overlaps(@footprint(other)))
}

// Returns the entrants whose choices overlap a bid.
fn Contest.blockers(self, choices: [Choice], bid: Part) -> List<Size> {
  @overlapping(bid)
    .filter(other => choices[other.feature] == other.number)
    .map(other => other.feature)
}

// Hands out the room, from the highest rank down. A pin always gets its place. Any other entrant
// gets the bid that it wishes for if that's still free, or else its first that is.
pub fn Contest.settle(self, wishes: [Choice]) -> List<Choice> {
  require wishes.size == @entrants.size

  // Among equals, those with a wish go first, so that the others can't spoil it.
  var turns = List.filled_by(@entrants.size, feature => feature)
  turns.sort_by(feature => (@entrants[feature].rank, wishes[feature] is not none, -feature))

  var choices = List<Choice>.filled(@entrants.size, none)
  for feature in reverse turns {
    is_pinned = @entrants[feature].rank.is_pinned
    choices[feature] = if is_pinned { 0 } else { @free_bid(choices, feature, wishes[feature]) }
  }

  choices
}

fn Contest.free_bid(self, choices: [Choice], feature: Size, wish: Choice) -> Choice {
  if wish is some(number) and @blockers(choices, Part { feature, number }).is_empty() {
    return number
  }

  for number in 0..@entrants[feature].bids.size {
    if @blockers(choices, Part { feature, number }).is_empty() { return number }
  }

  none
}

// Returns the entrants that kept this one off the map. Lesser ones may lie on its bids too, but
// they only took room that it couldn't use.
pub fn Contest.winners_over(self, choices: [Choice], feature: Size) -> List<Size> {
  var winners = List<Size>()
  for number in 0..@entrants[feature].bids.size {
    for other in @blockers(choices, Part { feature, number }) {
      if @entrants[other].rank >= @entrants[feature].rank { winners.push_unique(other) }
    }
  }

  winners.sorted()
}
