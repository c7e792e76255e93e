// What the library hands back. A feature is given by its position in the sheet's `features`.

import ./label { Leader }
import ./pins { Clash }
import ./scene { Obstacle }
import ./sheet { Pose }
import ./spots { Lack }

// Why a name was left out.
pub type Reason =
  // It would have no place even if it were the only name.
  | no_spot(Lack)
  // Each of its spots is taken by one of these features' names, which are pinned or at least as
  // important.
  | crowded_out(List<Size>)

// What became of a feature's name.
pub type Fate =
  | unnamed
  | pinned(Pose)
  // It's beside its feature.
  | placed(Pose)
  | left_out(Reason)
  // It's in open ground, and could be misread unless the leader is drawn too.
  | with_leader(pose: Pose, leader: Leader)

// A pinned label that's where the library wouldn't have put it.
pub data Warning { feature: Size, obstacle: Obstacle }

pub data Layout {
  // The fate of each of the sheet's features, in the same order.
  fates: List<Fate>,
  warnings: List<Warning>,
}

pub type Outcome =
  // No two labels overlap.
  | finished(Layout)
  // These pins overlap, and the map isn't finished until she moves them. No other labels do.
  | draft(layout: Layout, clashes: List<Clash>)
