import ./helpers { Sample, mill_of }

// Each grid as "sources | references -> targets", and then each target's cells.
fn described(records: Mill, rank: [Int]) -> List<Text> {
  grids(records, rank).map(grid => {
    sources = name_list(records, grid.sources[..grid.first_reference])
    referred = name_list(records, grid.sources[grid.first_reference..])
    "{sources}|{referred} -> {name_list(records, grid.targets)} {grid.cells}"
  })
}

fn name_list(records: Mill, lots: [Size]) -> Text {
  lots.map(lot => copy records.lots[lot].name).join("")
}

test "lots follow their ranks, on both sides" {
  records = mill_of("A:bale B:bale M:blend N:blend Y:yarn", "A>M B>M B>N M>Y")
  expect described(records, [0, 0, 0, 0, 0])
    == ["| -> AB [[], []]", "AB| -> MN [[0, 1], [1]]", "MN| -> Y [[0]]"]
  expect described(records, [1, 0, 1, 0, 0])
    == ["| -> BA [[], []]", "BA| -> NM [[0], [1, 0]]", "NM| -> Y [[1]]"]
}

test "a lot that skips a stage gets one reference, however many lots it feeds" {
  records = mill_of("A:bale M:blend Y:yarn Z:yarn", "A>M M>Y A>Y A>Z")
  expect described(records, [0, 0, 0, 0])[2] == "M|A -> YZ [[1, 0], [1]]"
}

test "reused waste and rework get references too" {
  records = mill_of("A:bale M:blend N:blend W:bale", "A>M M>N M>W")
  expect described(records, [0, 0, 0, 0]) == ["|M -> AW [[], [0]]", "AW|M -> MN [[0], [2]]"]
}

test "a reference is used, and isn't a lot of the stage before" (sample: Sample, rank: [Int; 10]) {
  records = sample.mill()
  for stage, grid in grids(records, rank) {
    expect Set.of(grid.sources).size == grid.sources.size
    for at in grid.first_reference..grid.sources.size {
      expect records.lots[grid.sources[at]].stage != stage - 1
      expect grid.cells.any(cells => cells.has(at))
    }
  }
}
