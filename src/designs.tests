import ./samples { traits_of }

fn numbers(models: [Str]) -> List<Size> {
  var designs = Designs()
  models.map(parts => designs.number_of(traits_of(parts)))
}

test "twins share a number, whatever the order of their traits" {
  expect numbers(["cpu=m size=55", "cpu=m size=65", "size=55 cpu=m", "size=65 cpu=m"])
    == [0, 1, 0, 1]
}

test "a model that differs in any way is no twin" {
  near = each("a=x", "a=x b=y c=z", "a=x b=Y", "a=y b=x", "a=x c=y", "a=xb=y")
  expect numbers(["a=x b=y", near]) == [0, 1]
}
