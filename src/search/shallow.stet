// The search for an expansion with little recursion, for when the full one is lost in rules that
// use themselves.
import random { Rng }
import ./filling { Request, Search }

// It tries this for one turn, for the sake of variety. If that isn't enough time, it settles for
// the least recursion that fits.
const modest_recursion = 4

pub type Shallow { pub search: Search, is_first_turn: Bool = true }

pub fn Shallow.new(take request: Request) -> Shallow {
  Shallow { search: Search.with_max_recursion(request, modest_recursion) }
}

// Returns whether the expansion is complete.
pub fn Shallow.take_turn(edit self, length: Size, edit steps: Int, edit rng: Rng) -> Bool {
  if @search.take_turn(length, edit steps, edit rng) { return true }

  // A search that has raised its own limit has found that nothing fits a lower one.
  if @is_first_turn and @search.max_recursion == modest_recursion {
    @search = Search.with_max_recursion(@search.request, 0)
  }

  @is_first_turn = false
  false
}
