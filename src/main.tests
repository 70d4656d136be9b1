import server/scenarios { CommandResult, run_command, write_file }

const example: Str = embed "../examples/willow-river.json"
const example_report: Str = embed "../examples/willow-river.txt"
const shared_example: Str = embed "../examples/cedar-creek.json"
const shared_report: Str = embed "../examples/cedar-creek.txt"
const trickle_example: Str = embed "../examples/sage-flat.json"
const trickle_report: Str = embed "../examples/sage-flat.txt"

fn with_tool(scene: fn()) {
  scenarios.run(main, autostart: false, files: [("willow.json", example)], scene)
}

test "the README's first basin" with scenarios {
  basin = `{"junctions":[{"name":"Ford","inflow":100,"flows_to":"Town","loss_percent":20},`
    + `{"name":"Town"}],"rights":[`
    + `{"name":"Town Canal","date":"1880-05-01","at":"Town","amount":60},`
    + `{"name":"Hill Farm","date":"1910-05-01","at":"Ford","amount":50}]}`
  stdout = """
    Right       Date        At    Wanted  May draw  Returns  Why no more
    Town Canal  1880-05-01  Town      60        60        0
    Hill Farm   1910-05-01  Ford      50        25        0  left for Town Canal

    Natural water at  Inflow  Arriving  Returned  Diverted  Leaving  Lost below
    Ford                 100         0         0        25       75          15
    Town                   0        60         0        60        0           0

    """
  with_tool(() => {
    expect run_command("", input: basin) == CommandResult { stdout }
  })
}

test "the example is reported, from a file or from standard input" with scenarios {
  with_tool(() => {
    expect run_command("willow.json") == CommandResult { stdout: example_report }
    expect run_command("", input: example) == CommandResult { stdout: example_report }
  })
}

test "--json prints the library's answer" with scenarios {
  with_tool(() => {
    printed = run_command("--json willow.json").stdout
    expect json.decode<allocation.Allocation>(printed) == allocate(json.decode<Basin>(example))
    expect json.parse(printed).at("permits").item(2).at("cut").at("left_for").at("right").text()
      == "Pioneer Ditch"
  })
}

test "the example that shares is reported" with scenarios {
  with_tool(() => {
    expect run_command("", input: shared_example) == CommandResult { stdout: shared_report }
  })
}

test "the example with minimum draws is reported" with scenarios {
  with_tool(() => {
    expect run_command("", input: trickle_example) == CommandResult { stdout: trickle_report }
  })
}

test "as_listed is the same as leaving same_date out" with scenarios {
  with_tool(() => {
    listed = run_command("", input: shared_example.replace(`"shared"`, `"as_listed"`))
    expect listed == run_command("", input: shared_example.replace(`"same_date": "shared",`, ""))
    expect listed.stdout.lines()[1..4].map(line => line.words().list()[6]) == ["120", "44", "0"]
  })
}

test "--json names the right that a cut is shared with" with scenarios {
  basin =
    `{"same_date":"shared","junctions":[{"name":"Ford","inflow":999999999999999999}],"rights":[`
      + `{"name":"Alder","date":"1889-05-01","at":"Ford","amount":999999999999999999},`
      + `{"name":"Birch","date":"1889-05-01","at":"Ford","amount":1000000000000000000}]}`
  (index, permitted, peer) =
    each((0, 499_999_999_999_999_999, "Birch"), (1, 500_000_000_000_000_000, "Alder"))
  with_tool(() => {
    printed = json.parse(run_command("--json", input: basin).stdout)
    permit = printed.at("permits").item(index)
    expect permit.at("permitted").int() == permitted
    expect permit.at("cut").at("shared_with").at("right").text() == peer
  })
}

test "--json names the senior that water is carried past for" with scenarios {
  basin = `{"junctions":[{"name":"Top","inflow":100,"flows_to":"Ford"},`
    + `{"name":"Ford","flows_to":"Low","loss_percent":50},{"name":"Low"}],"rights":[`
    + `{"name":"Town","date":"1880-01-01","at":"Low","amount":40},`
    + `{"name":"Farm","date":"1890-01-01","at":"Ford","amount":100},`
    + `{"name":"Ditch","date":"1900-01-01","at":"Top","amount":100,`
    + `"returns":{"percent":100,"at":"Low"}}]}`
  nothing_stored = `"stored":{"released":0,"arriving":0,"delivered":0,"leaving":0,"lost":0}`
  expected = `{"permits":[`
    + `{"right":"Town","date":"1880-01-01","at":"Low","wanted":40,"permitted":40,"returned":0},`
    + `{"right":"Farm","date":"1890-01-01","at":"Ford","wanted":100,"permitted":60,"returned":0,`
    + `"cut":{"carried_past_for":{"right":"Town"}}},`
    + `{"right":"Ditch","date":"1900-01-01","at":"Top","wanted":100,"permitted":40,"returned":40,`
    + `"cut":{"left_for":{"right":"Farm"}}}],"minimum_flows":[],"deliveries":[],"balances":[`
    + `{"junction":"Top","natural":`
    + `{"inflow":100,"arriving":0,"returned":0,"diverted":40,"leaving":60,"lost":0},`
    + nothing_stored
    + `},{"junction":"Ford","natural":`
    + `{"inflow":0,"arriving":60,"returned":0,"diverted":60,"leaving":0,"lost":0},`
    + nothing_stored
    + `},{"junction":"Low","natural":`
    + `{"inflow":0,"arriving":0,"returned":40,"diverted":40,"leaving":0,"lost":0},`
    + nothing_stored
    + "}]}"
  with_tool(() => {
    expect run_command("--json", input: basin)
      == CommandResult { stdout: json.pretty(expected) + "\n" }
  })
}

test "a release is reported reach by reach, past a dry right and a short minimum flow"
    with scenarios {
  basin = `{"junctions":[{"name":"Dam","flows_to":"Ford","loss_percent":10},`
    + `{"name":"Ford","flows_to":"Town","loss_percent":25,"minimum_flow":5},{"name":"Town"}],`
    + `"rights":[{"name":"Ranch","date":"1880-01-01","at":"Ford","amount":50}],`
    + `"releases":[{"owner":"Waterworks","from":"Dam","to":"Town","amount":205}]}`
  stdout = """
    Right  Date        At    Wanted  May draw  Returns  Why no more
    Ranch  1880-01-01  Ford      50         0        0  the river has no more

    Minimum flow at  Required  Flowing  Short
    Ford                    5        0      5

    Natural water at  Inflow  Arriving  Returned  Diverted  Leaving  Lost below
    Dam                    0         0         0         0        0           0
    Ford                   0         0         0         0        0           0
    Town                   0         0         0         0        0           0

    Release for  From  To    Released  Lost  Delivered
    Waterworks   Dam   Town       205    67        138

    Stored water at  Released  Arriving  Delivered  Leaving  Lost below
    Dam                   205         0          0      205          21
    Ford                    0       184          0      184          46
    Town                    0       138        138        0           0

    """
  with_tool(() => {
    write_file("basin.json", basin)
    expect run_command("basin.json") == CommandResult { stdout }
  })
}

test "a river that runs in a circle is a mistake" with scenarios {
  basin = `{"junctions":[{"name":"Top","inflow":10,"flows_to":"Ford"},`
    + `{"name":"Ford","flows_to":"Top"}]}`
  with_tool(() => {
    expect run_command("", input: basin) == CommandResult {
      exit_code: 1,
      stderr: "river-rights: the river runs in a circle below \"Top\"\n",
    }
  })
}

test "a mistake in the basin is named" with scenarios {
  (junction, message) = each(
    (`{"name":"a","inflow":-1}`, `"junctions[0].inflow": must be 0 to 1000000000000000000`),
    (`{"name":"a","inflow":1.5}`, `"junctions[0].inflow": must be a whole number`),
    (
      `{"name":"a","inflw":1}`,
      `"junctions[0]": line 1: inflw isn't allowed here. Did you mean inflow?`,
    ),
    (`{"name":" "}`, `"junctions[0].name": can't be blank`),
    (`{"name":"a","loss_percent":100.5}`, `"junctions[0].loss_percent": must be 0 to 100`),
    (`{"name":"a","flows_to":"b"}`, `no junction is named "b"`),
  )
  with_tool(() => {
    expect run_command("", input: `{"junctions":[` + junction + "]}")
      == CommandResult { exit_code: 1, stderr: "river-rights: {message}\n" }
  })
}

test "same_date has to be one of its two words" with scenarios {
  value = each(`"by_lot"`, `"Shared"`, `""`, "true", "1", "null", `["shared"]`, `{"shared":[]}`)
  with_tool(() => {
    ended = run_command("", input: `{"junctions":[],"same_date":` + value + "}")
    expect ended.exit_code == 1 and ended.stdout == "" and ended.stderr.contains("same_date")
  })
}

test "a shut right's row says what it would have had, and it still gets its release"
    with scenarios {
  basin = `{"junctions":[{"name":"Ford","inflow":53,"flows_to":"Town"},{"name":"Town"}],"rights":[`
    + `{"name":"Town Canal","date":"1880-05-01","at":"Town","amount":50},`
    + `{"name":"Hill Ditch","date":"1910-05-01","at":"Ford","amount":40,"minimum_draw":10,`
    + `"returns":{"at":"Town","percent":40}}],`
    + `"releases":[{"owner":"Hill Ditch","from":"Ford","to":"Town","amount":4}]}`
  stdout = """
    Right       Date        At    Wanted  May draw  Returns  Why no more
    Town Canal  1880-05-01  Town      50        50        0
    Hill Ditch  1910-05-01  Ford      40         0        0  5 is too little to use; left for Town Canal

    Natural water at  Inflow  Arriving  Returned  Diverted  Leaving  Lost below
    Ford                  53         0         0         0       53           0
    Town                   0        53         0        50        3           0

    Release for  From  To    Released  Lost  Delivered
    Hill Ditch   Ford  Town         4     0          4

    Stored water at  Released  Arriving  Delivered  Leaving  Lost below
    Ford                    4         0          0        4           0
    Town                    0         4          4        0           0

    """
  with_tool(() => {
    expect run_command("", input: basin) == CommandResult { stdout }
  })
}

test "a large trickle is written with commas" with scenarios {
  basin = `{"junctions":[{"name":"Ford","inflow":21200,"flows_to":"Town"},`
    + `{"name":"Town","minimum_flow":20000}],"rights":[`
    + `{"name":"Hill Ditch","date":"1910-05-01","at":"Ford","amount":9000,"minimum_draw":1201}]}`
  with_tool(() => {
    expect run_command("", input: basin).stdout
      .lines()[1]
      .ends_with("0  1,200 is too little to use; left for the minimum flow at Town")
  })
}

test "--json has too_little just before the cut, and only for a right that's shut" with scenarios {
  basin = `{"junctions":[{"name":"Ford","inflow":24,"flows_to":"Town","loss_percent":25},`
    + `{"name":"Town"}],"rights":[`
    + `{"name":"Hill Ditch","date":"1880-05-01","at":"Ford","amount":20,"minimum_draw":5},`
    + `{"name":"Town Canal","date":"1910-05-01","at":"Town","amount":30,"minimum_draw":4}]}`
  with_tool(() => {
    printed = run_command("--json", input: basin).stdout.words().list().join("")
    expect printed.count("too_little") == 1
    expect printed.contains(
      `"permitted":0,"returned":0,"too_little":3,"cut":{"taken_by":{"right":"HillDitch"}}`
    )
  })
}

fn with_minimum_draw(value: Str) -> Text {
  `{"junctions":[{"name":"Ford","inflow":60}],"rights":[`
    + `{"name":"Hill Ditch","date":"1910-05-01","at":"Ford","amount":40,"minimum_draw":`
    + value
    + "}]}"
}

test "a minimum draw that's larger than its right is a mistake that names the right"
    with scenarios {
  value = each("41", "2000000000000000000")
  with_tool(() => {
    expect run_command("", input: with_minimum_draw(value)) == CommandResult {
      exit_code: 1,
      stderr: "river-rights: \"Hill Ditch\" has a minimum draw that's larger than its amount\n",
    }
  })
}

test "any other bad minimum draw names the field" with scenarios {
  value = each("-1", "1.5", `"10"`, "true", "null", "[10]")
  with_tool(() => {
    ended = run_command("", input: with_minimum_draw(value))
    expect ended.exit_code == 1 and ended.stdout == "" and ended.stderr.contains("minimum_draw")
  })
}

test "a missing file has an exit code of its own" with scenarios {
  with_tool(() => {
    expect run_command("x")
      == CommandResult { exit_code: 2, stderr: "river-rights: \"x\": no such file or folder\n" }
  })
}
