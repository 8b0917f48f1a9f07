// Replays a recipe from the start, by the shell's own steps. Only claims use it, to say that all of
// a shell follows from its recipe and its age.

part of shell

// All that a shell holds.
type Stage { history: History, lip: Lip }

// Returns the stage after that many steps, or none if one of them is refused.
spec fn stage_of(recipe: Recipe, steps: Int) -> Stage? {
  if steps <= 0 { first_stage(recipe) } else { next_stage(try stage_of(recipe, steps - 1)) }
}

// These two are optional so that a proof can count a call that doesn't return as none.
fn first_stage(recipe: Recipe) -> Stage? { Stage { history: History.new(), lip: Lip(recipe) } }

fn next_stage(stage: Stage) -> Stage? {
  // This never happens in a replay, but `lay_step` has to be shown that it can't.
  if stage.lip.numbers.any(
    number => number is some(known) and known >= stage.history.vertices.size
  ) {
    return none
  }

  var next = stage
  lay_step(edit next.history, edit next.lip) catch _ { return none }
  next
}
