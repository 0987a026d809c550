// Tracks which values are still possible while the search goes on. A cell is one feature of one
// slot. Cells that are joined always have the same values, and every change can be undone.
//
// Each change names a culprit, so that the search can ask which choices cost a cell its values.
import random { Rng }

pub type Cells { cells: List<Cell> = [], changes: List<Change> = [] }

// `choice` is the position of the choice that called for a change. If just one part of it is
// responsible, `part` is the position of that: a template's slot, or the feature of a word's tag.
pub data Culprit { choice: Int, part: Int? = none }

// `values` is never empty.
type Cell { values: List<Str>, neighbors: List<Neighbor> = [], losses: List<Loss> = [] }

data Neighbor { cell: Int, culprit: Culprit }

// Why a cell lost some values. `via` is the neighbor that passed the loss on, if one did.
data Loss { culprit: Culprit, via: Int? }

// `narrowed` has the values that the cell had before.
type Change = added | joined(Int, Int) | narrowed(Int, List<Str>)

// A moment that the cells can go back to.
pub type Mark { change_count: Size }

pub fn Cells.new() -> Cells { Cells {} }

// The number that the next cell will have.
pub fn Cells.count(self) -> Size { @cells.size }

pub fn Cells.add(edit self, take values: List<Str>) {
  require not values.is_empty()

  @cells.push(Cell { values })
  @changes.push(:added)
}

// Keeps just the allowed values, in a cell and in all that are joined to it. If that would leave
// none, it changes nothing and returns false.
pub fn Cells.narrow(edit self, cell: Int, allowed: [Text], culprit: Culprit) -> Bool {
  values = @cells[cell].values.filter(value => allowed.has(value))
  if values.is_empty() { return false }
  @spread(cell, values, Loss { culprit, via: none })
  true
}

// Makes two cells agree from now on. If they can't, it changes nothing and returns false.
pub fn Cells.join(edit self, first: Int, second: Int, culprit: Culprit) -> Bool {
  values = @cells[first].values.filter(value => @cells[second].values.has(value))
  if values.is_empty() { return false }
  @spread(first, values, Loss { culprit, via: second })
  @spread(second, values, Loss { culprit, via: first })
  @cells[first].neighbors.push(Neighbor { cell: second, culprit })
  @cells[second].neighbors.push(Neighbor { cell: first, culprit })
  @changes.push(:joined(first, second))
  true
}

// Narrows a cell to one of its values, at random, and returns that.
pub fn Cells.settle(edit self, cell: Int, culprit: Culprit, edit rng: Rng) -> Text {
  value = rng.choice(@cells[cell].values) else panic("a cell is never empty")
  @spread(cell, [value], Loss { culprit, via: none })
  value
}

// `values` are some of the cell's, so a cell that has as many is already up to date.
fn Cells.spread(edit self, start: Int, take values: List<Str>, first_loss: Loss) {
  if @cells[start].values.size == values.size { return }
  var pending: List<(Int, Loss)> = [(start, first_loss)]
  while pending.pop() is some((at, loss)) {
    edit cell = @cells[at]
    if cell.values.size == values.size { continue }
    @changes.push(:narrowed(at, replace(edit cell.values, values)))
    cell.losses.push(loss)
    for neighbor in cell.neighbors {
      pending.push((neighbor.cell, Loss { culprit: neighbor.culprit, via: at }))
    }
  }
}

// Returns choices that are enough, between them, to rule out all that a cell has lost.
pub fn Cells.culprits(self, start: Int) -> List<Culprit> {
  var found = List<Culprit>(), seen = Set.of([start]), pending: List<Int> = [start]
  while pending.pop() is some(at) {
    for loss in @cells[at].losses {
      found.push(loss.culprit)
      if loss.via is some(neighbor) and not seen.has(neighbor) {
        seen.add(neighbor)
        pending.push(neighbor)
      }
    }
  }

  found
}

pub fn Cells.mark(self) -> Mark { Mark { change_count: @changes.size } }

pub fn Cells.undo_to(edit self, mark: Mark) {
  while @changes.size > mark.change_count and @changes.pop() is some(change) {
    match take change {
      :added => _ = @cells.pop()
      :joined(first, second) => {
        _ = @cells[first].neighbors.pop()
        _ = @cells[second].neighbors.pop()
      }
      :narrowed(cell, values) => {
        @cells[cell].values = values
        _ = @cells[cell].losses.pop()
      }
    }
  }
}
