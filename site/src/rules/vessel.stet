// Anything on the stairs that can hold soup.
import ./bowl { Bowl }
import ./cup { Cup }
import ./ladle { Ladle }

pub type Vessel = cup(Cup) | ladle(Ladle) | bowl(Bowl)

pub fn Vessel.level(self) -> Int {
  match self {
    :cup(cup) => cup.level
    :ladle(ladle) => ladle.level
    :bowl(bowl) => bowl.level
  }
}

// Offers the vessel a spoonful, and returns whether it was taken.
pub fn Vessel.receive(edit self, now: Int) -> Bool {
  claim @level() == old @level() + (if result { 1 } else { 0 })

  match edit self {
    :cup(cup) => cup.receive()
    :ladle(ladle) => ladle.receive()
    :bowl(bowl) => bowl.receive(now)
  }
}

// Lets one tick pass, and returns whether a spoonful left.
pub fn Vessel.tick(edit self) -> Bool {
  claim @level() == old @level() - (if result { 1 } else { 0 })

  match edit self {
    :cup(cup) => cup.tick()
    :ladle(ladle) => ladle.tick()
    :bowl(bowl) => {
      bowl.tick()
      false
    }
  }
}

// Whether it would stay as it is for ever, if no more soup came.
pub fn Vessel.is_still(self) -> Bool {
  match self {
    :cup(cup) => not cup.is_running
    :ladle(ladle) => not ladle.is_tipped
    :bowl(bowl) => bowl.level == 0 or bowl.is_lifted
  }
}

// Within this many ticks it will let out a spoonful or come to rest, if no more soup comes.
pub spec fn Vessel.wait(self) -> Int {
  match self {
    :cup(cup) => if cup.is_running { 1 } else { 0 }
    :ladle(ladle) => ladle.wait()
    :bowl(bowl) => bowl.wait()
  }
}
