// Names compete for room on the map. This module decides who gets it.

import ./geometry { Bounds }
import ./index { Index, Part }
import ./label { Label }

// Who keeps a place when there's room for only one. The first field that differs decides.
pub data Rank { is_pinned: Bool = false, importance: Int = 0, is_peak: Bool = false }
pub Rank is Ordered

// A spot that a name may take.
pub data Bid { label: Label, cost: F64 }

pub fn Bid.is_beside(self) -> Bool { @label.leader is none }

// A feature's rank and its bids: those beside it and then those with a leader, each with the
// cheapest first. A feature with no name has no bids, and a pinned name has just one.
pub data Entrant { rank: Rank, bids: List<Bid> }

// Which of its bids an entrant got, if any.
pub type Choice = Size?

// The choice that an entrant would like, and a count that's higher if it was made later.
pub data Wish { choice: Choice, made_at: Size = 0 }

// Whether the bid that an entrant got meets a label.
pub spec fn blocks(entrant: Entrant, choice: Choice, label: Label) -> Bool {
  choice is some(number) and number < entrant.bids.size and label.meets(entrant.bids[number].label)
}

pub type Contest { pub readonly entrants: List<Entrant>, index: Index }
  claim every feature, entrant in @entrants {
    every number, bid in entrant.bids {
      every area: Bounds {
        if bid.label.bounds().meets(area) { @index.finds(area, Part { feature, number }) }
      }
    }
  }

pub fn Contest.new(take entrants: List<Entrant>) -> Contest {
  claim identical(result.entrants, old entrants)

  index = Index.new(entrants.map(entrant => entrant.bids.map(bid => bid.label.bounds())))
  Contest { entrants, index }
}

fn Contest.label(self, bid: Part) -> read Label { @entrants[bid.feature].bids[bid.number].label }

// Returns the bids of later entrants that meet this one.
pub fn Contest.later_rivals_of(self, bid: Part) -> List<Part> {
  label = @label(bid)
  @index.parts_in(label.bounds())
    .filter(other => other.feature > bid.feature and label.meets(@label(other)))
}

// Returns every bid that meets a label, whoever made it.
fn Contest.overlapping(self, label: Label) -> List<Part> {
  claim every feature, entrant in @entrants {
    every number, bid in entrant.bids {
      if label.meets(bid.label) { result.has(Part { feature, number }) }
    }
  }

  claim every part in result {
    part.feature < @entrants.size and blocks(@entrants[part.feature], part.number, label)
  }

  @index.parts_in(label.bounds()).filter(other => label.meets(@label(other)))
}

// Returns the entrants whose choices meet a label.
fn Contest.blockers(self, choices: [Choice], label: Label) -> List<Size> {
  require choices.size == @entrants.size

  claim every other, entrant in @entrants {
    if blocks(entrant, choices[other], label) { result.has(other) }
  }

  claim every other in result {
    other < @entrants.size and blocks(@entrants[other], choices[other], label)
  }

  @overlapping(label)
    .filter(other => choices[other.feature] == other.number)
    .map(other => other.feature)
}

// Whether an entrant got one of its bids, and nobody else's choice overlaps that.
pub spec fn has_room(entrants: [Entrant], choices: [Choice], feature: Size) -> Bool {
  require choices.size == entrants.size, feature < entrants.size

  choices[feature] is some(number)
    and number < entrants[feature].bids.size
    and every other, entrant in entrants {
      other == feature or not blocks(entrant, choices[other], entrants[feature].bids[number].label)
    }
}

// Whether each of an entrant's bids is blocked by one that ranks at least as high.
pub spec fn is_outranked(entrants: [Entrant], choices: [Choice], feature: Size) -> Bool {
  require choices.size == entrants.size, feature < entrants.size

  every bid in entrants[feature].bids {
    any other, entrant in entrants {
      entrant.rank >= entrants[feature].rank and blocks(entrant, choices[other], bid.label)
    }
  }
}

// Whether an entrant has a leader only because each of its bids without one is blocked by another
// that ranks at least as high.
pub spec fn leads_as_a_last_resort(entrants: [Entrant], choices: [Choice], feature: Size) -> Bool {
  require choices.size == entrants.size, feature < entrants.size

  bids = entrants[feature].bids
  if choices[feature] is some(number) and number < bids.size and not bids[number].is_beside() {
    every bid in bids {
      not bid.is_beside() or any other, entrant in entrants {
        other != feature
          and entrant.rank >= entrants[feature].rank
          and blocks(entrant, choices[other], bid.label)
      }
    }
  } else {
    true
  }
}

// Whether an entrant got what it's due.
pub spec fn is_settled(entrants: [Entrant], choices: [Choice], feature: Size) -> Bool {
  require choices.size == entrants.size, feature < entrants.size

  if entrants[feature].rank.is_pinned {
    choices[feature] == 0
  } else if choices[feature] is none {
    is_outranked(entrants, choices, feature)
  } else {
    has_room(entrants, choices, feature) and leads_as_a_last_resort(entrants, choices, feature)
  }
}

// Hands out the room, from the highest rank down. A pin always gets its place. Any other entrant
// gets the bid that it wishes for if that's still free, or else its first that is. But it only gets
// a leader if no bid without one is free.
pub fn Contest.settle(self, wishes: [Wish]) -> List<Choice> {
  require wishes.size == @entrants.size

  claim result.size == @entrants.size
  claim every feature in 0..@entrants.size { is_settled(@entrants, result, feature) }

  turns = @turns(wishes)
  var choices = List<Choice>.filled(@entrants.size, none)
  for at, feature in turns {
    // A later turn never unsettles an earlier one.
    invariant every earlier in 0..at { is_settled(@entrants, choices, turns[earlier]) }
    invariant every later in at..turns.size { choices[turns[later]] is none }

    @take_turn(edit choices, feature, wishes[feature].choice)
  }

  choices
}

// Returns the entrants from the highest rank down. Among equals, those with a wish go first, so
// that the others can't spoil it. A wish for a leader waits for the rest, and for earlier wishes
// for one, which may be its reason.
fn Contest.turns(self, wishes: [Wish]) -> List<Size> {
  require wishes.size == @entrants.size

  claim every feature in result { feature < @entrants.size }
  claim every feature in 0..@entrants.size { result.has(feature) }
  claim every later in 0..result.size {
    every earlier in 0..later {
      result[earlier] != result[later]
        and @entrants[result[earlier]].rank >= @entrants[result[later]].rank
    }
  }

  var turns: List<Size> = List.filled_by(@entrants.size, feature => feature)
  turns.sort_by(feature => {
    wish = wishes[feature]
    (@entrants[feature].rank, @urgency(feature, wish.choice), -wish.made_at, -feature)
  })

  turns.reversed()
}

fn Contest.urgency(self, feature: Size, wish: Choice) -> Int {
  number = wish else return 0
  if @entrants[feature].bids[number].is_beside() { 2 } else { 1 }
}

fn Contest.take_turn(self, edit choices: [Choice], feature: Size, wish: Choice) {
  require choices.size == @entrants.size, feature < @entrants.size

  proved require choices[feature] is none
  proved require every other, choice in choices {
    choice is none or @entrants[other].rank >= @entrants[feature].rank
  }

  claim every other, choice in choices { other == feature or choice == (old choices)[other] }
  claim is_settled(@entrants, choices, feature)
  claim every other in 0..@entrants.size {
    if @entrants[other].rank >= @entrants[feature].rank
        and is_settled(@entrants, old choices, other) {
      is_settled(@entrants, choices, other)
    }
  }

  entrant = @entrants[feature]
  choices[feature] = if entrant.rank.is_pinned { 0 } else { @free_bid(choices, entrant.bids, wish) }
}

fn Contest.free_bid(self, choices: [Choice], bids: [Bid], wish: Choice) -> Choice {
  require choices.size == @entrants.size

  claim if result is some(number) {
    number < bids.size and not @is_taken(choices, bids[number].label)
  } else {
    every bid in bids { @is_taken(choices, bid.label) }
  }

  claim if result is some(number) and not bids[number].is_beside() {
    every bid in bids { not bid.is_beside() or @is_taken(choices, bid.label) }
  }

  granted = if wish is some(number) and @is_free(choices, bids[number]) { wish } else { none }
  if granted is some(number) and bids[number].is_beside() { return number }

  bids.find_where(bid => bid.is_beside() and @is_free(choices, bid))
    else granted
    else bids.find_where(bid => not bid.is_beside() and @is_free(choices, bid))
}

fn Contest.is_free(self, choices: [Choice], bid: Bid) -> Bool {
  require choices.size == @entrants.size

  claim result == not @is_taken(choices, bid.label)

  @blockers(choices, bid.label).is_empty()
}

spec fn Contest.is_taken(self, choices: [Choice], label: Label) -> Bool {
  require choices.size == @entrants.size

  any other, entrant in @entrants { blocks(entrant, choices[other], label) }
}

// Whether one entrant's choice overlaps any of another's bids.
pub spec fn Contest.is_on_a_bid(self, choices: [Choice], other: Size, bidder: Size) -> Bool {
  require choices.size == @entrants.size, bidder < @entrants.size

  other < @entrants.size
    and any bid in @entrants[bidder].bids { blocks(@entrants[other], choices[other], bid.label) }
}

// Returns the entrants that kept this one off the map. Lesser ones may lie on its bids too, but
// they only took room that it couldn't use.
pub fn Contest.winners_over(self, choices: [Choice], feature: Size) -> List<Size> {
  require choices.size == @entrants.size, feature < @entrants.size

  claim every other in result {
    other < @entrants.size
      and @entrants[other].rank >= @entrants[feature].rank
      and choices[other] is some(number)
      and number < @entrants[other].bids.size
  }

  claim every other in result { @is_on_a_bid(choices, other, feature) }
  claim every other, entrant in @entrants {
    if entrant.rank >= @entrants[feature].rank and @is_on_a_bid(choices, other, feature) {
      result.has(other)
    }
  }

  var winners = List<Size>()
  for at, bid in @entrants[feature].bids {
    invariant every done in 0..at {
      every other, entrant in @entrants {
        if entrant.rank >= @entrants[feature].rank
            and blocks(entrant, choices[other], @entrants[feature].bids[done].label) {
          winners.has(other)
        }
      }
    }

    blockers = @blockers(choices, bid.label)
    for next, other in blockers {
      invariant every seen in blockers[..next] {
        if @entrants[seen].rank >= @entrants[feature].rank { winners.has(seen) }
      }

      if @entrants[other].rank >= @entrants[feature].rank { winners.push_unique(other) }
    }
  }

  winners.sorted()
}
