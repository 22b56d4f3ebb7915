// The things that a player can fit to the wall.
import json { Json }
import ./cup { Bend }
import ./grid { Side }
import ./ladle { Weight }

pub table Kind | title: Str     | plural: Str {
  cup          | "Siphon cup"   | "siphon cups"
  ladle        | "Ladle"        | "ladles"
  gutter       | "Gutter"       | "gutters"
  leaky        | "Leaky gutter" | "leaky gutters"
}

// A part's side is the one that it sends soup toward.
pub type Part =
  | cup(bend: Bend)
  | ladle(weight: Weight, side: Side)
  | gutter(side: Side)
  | leaky(side: Side)

pub Part is Json

pub fn Part.kind(self) -> Kind {
  match self {
    :cup(_) => :cup
    :ladle(_, _) => :ladle
    :gutter(_) => :gutter
    :leaky(_) => :leaky
  }
}

// Which way this slopes, if it's either sort of gutter.
pub fn Part.slope(self) -> Side? {
  match self {
    :gutter(side) | :leaky(side) => side
    else => none
  }
}
