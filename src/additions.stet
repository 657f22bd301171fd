// The addition as the architect describes it, and the heights and footprints that she offers.

import ./buildings { Footprint, Length, Meters, Position, Roof }
import ./designs { Design, Floor }
import ./setbacks { Setbacks }

// Lower roofs are tried from `eaves` down to `lowest_eaves`, `step` at a time.
pub data Addition {
  corners: Footprint,
  base: Position,
  eaves: Position,
  roof: Roof = :flat,
  lowest_eaves: Position,
  step: Length = 0.1,
  setbacks: Setbacks = [],
  least_floor: Floor = 0,
}
  where base <= lowest_eaves <= eaves, "must have lowest_eaves between base and eaves",
    least_floor <= designs.floor_of(corners), "can't have least_floor above its proposed floor"

// The addition with its eaves at another height. Its roof keeps its shape.
pub fn Addition.at(self, eaves: Position) -> Design {
  claim result.corners == @corners and result.roof == @roof
  claim result.base == @base and result.eaves == eaves

  Design { corners: @corners, base: @base, eaves, roof: @roof, moves: designs.unmoved }
}

pub fn Addition.proposal(self) -> Design { @at(@eaves) }

// The footprints on offer, each at the proposed height. Rounding a corner can push a long wall
// outward, so a tiny setback may gain floor, and then it isn't offered.
pub fn Addition.footprints(self) -> List<Design> {
  claim every design in result {
    designs.stays_within(design, @proposal())
      and design.eaves == @eaves
      and @least_floor <= design.floor() <= @proposal().floor()
  }

  setbacks.combinations(@setbacks)
    .filter_map(moves => designs.set_back(@proposal(), moves))
    .filter(design => @least_floor <= design.floor() <= @proposal().floor())
}

// The heights on offer: the proposed one, each step below it, and the lowest.
pub fn Addition.heights(self) -> List<Position> {
  claim result.first() == @eaves and result.last() == @lowest_eaves
  claim every at in 1..result.size { result[at] < result[at - 1] }
  claim every at, eaves in result {
    every lower in result[at + 1..] { lower < eaves }
  }

  claim every at in 1..result.size - 1 { result[at] == result[at - 1] - @step }
  claim every at in 1..result.size { result[at - 1] - result[at] <= @step }

  var offered = List<Position>(), eaves: Meters = @eaves
  while eaves > @lowest_eaves {
    offered.push(eaves)
    eaves -= @step
  }

  offered.push(@lowest_eaves)
  offered
}
