// The liquid that has landed, in whole microliters, so that none is ever lost to rounding.
import ./land { Cell, cell_count }
import ./spray { Drop, Footprint }

pub type Ground {
  pub readonly amounts: List<Int>,
  pub readonly off_map: Int,
  // The part of `off_map` that's in a strip, where one hangs over the map's edge.
  pub readonly off_map_in_buffers: Int,
}
  claim @amounts.size == cell_count
  claim 0 <= @off_map_in_buffers <= @off_map and every amount in @amounts { amount >= 0 }

pub fn Ground.new() -> Ground {
  claim result.total() == 0 and result.off_map_in_buffers == 0
  claim every amount in result.amounts { amount == 0 }

  Ground { amounts: List.filled(cell_count, 0), off_map: 0, off_map_in_buffers: 0 }
}

pub spec fn Ground.total(self) -> Int { @amounts.sum() + @off_map }

// Shares the liquid among the drops. What one share loses by rounding down is carried to the next.
pub fn Ground.receive(edit self, liquid: u16, drops: Footprint, is_in_buffer: fn(Drop) -> Bool) {
  claim @total() == old @total() + liquid
  claim every cell: Cell {
    @amounts[cell] == (old @amounts)[cell]
      or drops.any(drop => drop.cell == cell and drop.off_map is none)
  }

  claim @off_map_in_buffers == old @off_map_in_buffers or drops.any(is_in_buffer)

  whole = drops.sum(drop => drop.weight)
  var carry = 0
  for at, drop in drops {
    invariant 0 <= carry < whole
    invariant (@total() - old @total()) * whole + carry == liquid * drops[..at].sum(it => it.weight)

    due = Int(liquid) * drop.weight + carry
    carry = due % whole
    if drop.off_map is none {
      @amounts[drop.cell] += due / whole
    } else {
      @off_map += due / whole
      if is_in_buffer(drop) { @off_map_in_buffers += due / whole }
    }
  }
}
