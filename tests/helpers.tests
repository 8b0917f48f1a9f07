import vectors { vec2 }
import ../shells { Growth, Opening, Point, Recipe, Shell }

pub fn rectangle(width: F64, height: F64) -> List<Point> {
  [vec2(0.0, 0.0), vec2(width, 0.0), vec2(width, height), vec2(0.0, height)]
}

// At age 35, size 41 and wall 1, its scale is 1, and it runs from z = -20 to z = 20.
pub fn tube() -> Recipe {
  Recipe { opening: Opening.polygon(rectangle(10.0, 10.0)), growth: Growth { advance: 1.0 } }
}

pub fn grown(recipe: Recipe, age: Size) -> Shell {
  var shell = Shell(recipe)
  shell.grow_to(age)
  shell
}
