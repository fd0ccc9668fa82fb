import system { FakeEnv, FakeLog, FakeStdout }

test "the map has a label for every state" {
  var stdout = FakeStdout.new()
  code = with Console = edit stdout, Log = FakeLog.new(), Env = FakeEnv.new() { main() }
  expect code == 0
  expect states.all(state => stdout.out.utf8_lossy().count(">{state.code}</text>") == 1)
}

test "directions are recognizable, and most borders are kept" {
  grid = Grid.from_picture(each(Shape.all), outline_of_the_country)
  layout = arrange_states(grid)
  expect layout.lost_neighbors.size < borders().size / 2

  // States that are far apart are never the wrong way around.
  for i, a in states {
    for j, b in states {
      if a.longitude + 15.0 < b.longitude {
        expect layout.cells[i].column <= layout.cells[j].column
      }

      if a.latitude > b.latitude + 10.0 { expect layout.cells[i].row <= layout.cells[j].row }
    }
  }
}

test "only Alaska and Hawaii are cut off from their region" {
  layout = arrange_states(Grid.from_picture(each(Shape.all), outline_of_the_country))
  expect layout.strays.map(stray => states[stray].code) == ["AK", "HI"]
}
