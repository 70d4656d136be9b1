fn junction(name: Str, flows_to: Str) -> Junction { Junction { name, flows_to } }

test "junctions come headwaters first, a branch at a time" {
  river = River([
    Junction { name: "mouth" },
    junction("east", "mouth"),
    junction("west", "mouth"),
    junction("spring", "east"),
  ])
  expect river.junctions.map(each => each.name) == ["spring", "east", "west", "mouth"]
  expect river.place_of("west") == 2
  expect river.place_of("north") fails :unknown_junction("north")
}

test "a river that makes no sense is refused" {
  mouth = Junction { name: "mouth" }
  expect River([mouth, mouth]) fails :repeated_junction("mouth")
  expect River([junction("a", "sea")]) fails :unknown_junction("sea")
  expect River([junction("a", "a")]) fails :no_outlet("a")
  expect River([mouth, junction("a", "b"), junction("b", "a")]) fails :no_outlet("a")
  expect River([Junction { ..mouth, loss_percent: 5 }]) fails :loss_at_outlet("mouth")
}

// Each junction flows to an earlier one, or is an outlet.
test "a junction leads to just the places that its water passes" (choices: List<u8>) {
  var junctions = List<Junction>()
  for index, choice in choices {
    to = Int(choice) % (index + 1)
    junctions.push(
      if to == index { Junction { name: "{index}" } } else { junction("{index}", "{to}") }
    )
  }

  river = River(junctions)
  for start in junctions {
    var passed: List<Text> = [start.name]
    for _, each in reverse junctions {
      if passed.has(each.name) and each.flows_to is some(below) { passed.push(below) }
    }

    for end in junctions {
      expect river.leads(river.place_of(start.name), river.place_of(end.name))
        == passed.has(end.name)
    }
  }
}
