// Reads a page back, so that tests can check what's really printed. Each shape is on its own line.

// Returns the lines of each group with this name. The group mustn't have others inside it.
pub fn groups(page: Str, name: Str) -> List<List<Text>> {
  var found = List<List<Text>>(), is_inside = false
  for line in page.lines() {
    if line == "<g class='{name}'>" {
      found.push([])
      is_inside = true
    } else if line == "</g>" {
      is_inside = false
    } else if is_inside {
      found[found.size - 1].push(line)
    }
  }

  found
}

pub fn attribute(shape: Str, name: Str) -> Text {
  (_, some(rest)) = shape.cut_text(" {name}=\"") else panic("no {name} in {shape}")
  rest.cut('"').0
}

pub fn number(shape: Str, name: Str) -> F64 {
  attribute(shape, name).to_float() else panic("{name} isn't a number in {shape}")
}

// Returns what each of the texts among these shapes says.
pub fn words(shapes: [Text]) -> List<Text> {
  var found = List<Text>()
  for shape in shapes {
    if shape.starts_with("<text") and shape.cut('>').1 is some(rest) { found.push(rest.cut('<').0) }
  }

  found
}
