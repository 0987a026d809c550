const colors: List<Text> = ["red", "green", "blue"]
const anyone = Culprit { choice: 0 }

fn Cells.blamed(self, cell: Int) -> List<Int> { @culprits(cell).map(culprit => culprit.choice) }

fn Cells.values(self, cell: Int) -> [Str] { @cells[cell].values }

fn four_cells() -> Cells {
  var cells = Cells.new()
  for _ in 0..4 { cells.add(colors.map(color => color[..])) }
  cells
}

test "a value reaches every cell that's joined, however indirectly" {
  var cells = four_cells()
  expect cells.join(0, 1, anyone) and cells.join(1, 2, anyone)
  expect cells.narrow(2, colors[1..], anyone)
  expect cells.values(0) == ["green", "blue"] and cells.values(3).size == 3
  expect not cells.narrow(0, colors[..1], anyone)
}

test "cells with no value in common can't be joined" {
  var cells = four_cells()
  expect cells.narrow(0, colors[..1], anyone) and cells.narrow(1, colors[1..], anyone)
  expect not cells.join(0, 1, anyone)
  expect cells.values(0) == ["red"] and cells.values(1) == ["green", "blue"]
}

type Position = Int where 0 <= it < 4
type Color = Int where 0 <= it < 3
type Step = join(Position, Position) | rule_out(Position, Color)

fn take_steps(edit cells: Cells, steps: [Step]) {
  for at, step in steps {
    culprit = Culprit { choice: at }
    _ = match step {
      :join(first, second) => cells.join(first, second, culprit)
      :rule_out(cell, color) =>
        cells.narrow(cell, colors.filter(each => each != colors[color]), culprit)
    }
  }
}

test "joined cells agree, and undoing leaves no trace" (kept: List<Step>, undone: List<Step>) {
  var cells = four_cells()
  take_steps(edit cells, kept)
  before = copy cells
  mark = cells.mark()
  take_steps(edit cells, undone)
  for cell in cells.cells {
    expect cell.neighbors.all(other => cells.values(other.cell) == cell.values)
  }

  cells.add(["red"])
  cells.undo_to(mark)
  expect cells == before
}

test "a cell's culprits alone are enough to cost it the same values" (steps: List<Step>) {
  var cells = four_cells(), again = four_cells()
  take_steps(edit cells, steps)
  take_steps(edit again, Set.of(cells.blamed(0)).keys().sorted().map(at => steps[at]))
  expect again.values(0) == cells.values(0)
}

test "a change that cost a cell nothing isn't one of its culprits" {
  var cells = four_cells()
  take_steps(edit cells, [:rule_out(0, 0), :join(0, 1), :join(0, 2), :rule_out(2, 0)])
  expect cells.blamed(0) == [0] and cells.blamed(1).sorted() == [0, 1]
}
