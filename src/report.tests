test describe {
  :left_for(:minimum_flow("Town"))   => "left for the minimum flow at Town"
  :carried_past_for(:right("Canal")) => "carried past for Canal"
  :taken_by(:right("Ranch"))         => "taken by Ranch"
  :shared_with(:right("Birch"))      => "shared with Birch"
  :no_water                          => "the river has no more"
}

test "a minimum flow's shortage is what it lacks, and is never negative" {
  printed = minimum_table([
    MinimumFlow { at: "Ford", required: 1_200, flowing: 150 },
    MinimumFlow { at: "Town", required: 5, flowing: 9 },
  ])
  expect printed.lines()[1..].map(line => line.words().list())
    == [["Ford", "1,200", "150", "1,050"], ["Town", "5", "9", "0"]]
}
