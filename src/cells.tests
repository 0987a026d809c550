const colors: List<Text> = ["red", "green", "blue"]

fn four_cells() -> Cells {
  var cells = Cells.new()
  for _ in 0..4 { cells.add(colors.map(color => color[..])) }
  cells
}

test "a value reaches every cell that's joined, however indirectly" {
  var cells = four_cells()
  expect cells.join(0, 1) and cells.join(1, 2)
  expect cells.narrow(2, colors[1..])
  expect cells.values(0) == ["green", "blue"] and cells.values(3).size == 3
  expect not cells.can_be(0, colors[..1]) and not cells.narrow(0, colors[..1])
}

test "cells with no value in common can't be joined" {
  var cells = four_cells()
  expect cells.narrow(0, colors[..1]) and cells.narrow(1, colors[1..])
  expect not cells.join(0, 1)
  expect cells.values(0) == ["red"] and cells.values(1) == ["green", "blue"]
}

type Position = Int where 0 <= it < 4
type Color = Int where 0 <= it < 3
type Step = join(Position, Position) | rule_out(Position, Color)

fn take_steps(edit cells: Cells, steps: [Step]) {
  for step in steps {
    _ = match step {
      :join(first, second) => cells.join(first, second)
      :rule_out(cell, color) => cells.narrow(cell, colors.filter(each => each != colors[color]))
    }
  }
}

test "joined cells agree, and undoing leaves no trace" (kept: List<Step>, undone: List<Step>) {
  var cells = four_cells()
  take_steps(edit cells, kept)
  before = copy cells
  mark = cells.mark()
  take_steps(edit cells, undone)
  for cell in cells.cells {
    expect cell.neighbors.all(other => cells.values(other) == cell.values)
  }

  cells.add(["red"])
  cells.undo_to(mark)
  expect cells == before
}
