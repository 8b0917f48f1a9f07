import ../shells { Recipe, Shell }

pub fn grown(recipe: Recipe, age: Size) -> Shell {
  var shell = Shell(recipe)
  shell.grow_to(age)
  shell
}
