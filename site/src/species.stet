// The species that grow in the plot.
import json { Json }

// Species that are easy to take for each other from the bark alone.
pub type Look = maple | oak | birch | smooth_bark | conifer

// `most_growth` is what a thriving tree adds to its diameter between censuses, in millimeters.
pub table Species | label: Str     | look: Look   | most_growth: u8 {
  red_maple       | "red maple"    | :maple       | 30
  sugar_maple     | "sugar maple"  | :maple       | 25
  red_oak         | "red oak"      | :oak         | 40
  white_oak       | "white oak"    | :oak         | 25
  yellow_birch    | "yellow birch" | :birch       | 25
  paper_birch     | "paper birch"  | :birch       | 30
  beech           | "beech"        | :smooth_bark | 25
  hemlock         | "hemlock"      | :conifer     | 20
  white_pine      | "white pine"   | :conifer     | 45
}

pub Species is Json
