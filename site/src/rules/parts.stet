// The things that a player can fit to the wall.
import json { Json }
import ./cup { Bend }
import ./grid { Side }
import ./ladle { Weight }

pub table Kind | title: Str     | plural: Str {
  cup          | "Siphon cup"   | "siphon cups"
  ladle        | "Ladle"        | "ladles"
  gutter       | "Gutter"       | "gutters"
  leaky        | "Leaky gutter" | "leaky gutters"
}

// A part's side is the one that it sends soup toward.
pub type Part =
  | cup(bend: Bend)
  | ladle(weight: Weight, side: Side)
  | gutter(side: Side)
  | leaky(side: Side)

pub Part is Json

pub fn Part.kind(self) -> Kind {
  match self {
    :cup(_) => :cup
    :ladle(_, _) => :ladle
    :gutter(_) => :gutter
    :leaky(_) => :leaky
  }
}

// Which way this slopes, if it's either sort of gutter.
pub fn Part.slope(self) -> Side? {
  match self {
    :gutter(side) | :leaky(side) => side
    else => none
  }
}

pub fn Part.side(self) -> Side? {
  if self is :ladle(_, side) { side } else { @slope() }
}

pub fn Part.flipped(self) -> Part {
  match self {
    :cup(_) => self
    :ladle(weight, side) => :ladle(weight, side.opposite())
    :gutter(side) => :gutter(side.opposite())
    :leaky(side) => :leaky(side.opposite())
  }
}

// A cup's bend or a ladle's counterweight.
pub fn Part.setting(self) -> Int? {
  match self {
    :cup(bend) => bend
    :ladle(weight, _) => weight
    else => none
  }
}

// A setting that the part can't take leaves it as it is.
pub fn Part.set_to(self, setting: Int) -> Part {
  match self {
    :cup(bend) => :cup(Bend.of(setting) else bend)
    :ladle(weight, side) => :ladle(Weight.of(setting) else weight, side)
    else => self
  }
}

expect Part.cup(6).set_to(18) == :cup(18) and Part.cup(6).set_to(19) == :cup(6)
expect Part.ladle(2, :left).set_to(5).flipped() == :ladle(5, :right)

test "a flip changes a part's side, and nothing else" (part: Part) {
  flipped = part.flipped()
  expect flipped.kind() == part.kind() and flipped.setting() == part.setting()
  expect (flipped.side() == part.side()) == (part.kind() == :cup)
}
