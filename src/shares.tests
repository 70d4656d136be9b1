import ./basin { Basin }
import ./helpers { outlet, right }
import ./units { Units, max_units }

// An older right, then one of 1890 for each of these amounts, and then a younger one.
fn ford(amounts: [Units]) -> District {
  peers = List.filled_by(amounts.size, index => right("peer {index}", 1890, "ford", amounts[index]))
  District(Basin {
    junctions: [outlet("ford")],
    rights: peers + [right("older", 1880, "ford", 9), right("younger", 1900, "ford", 9)],
    same_date: :shared,
  })
}

test "the units ahead are those that handing them out one at a time would give" {
  amounts: List<Units> = [each(0..7), each(0..7), each(1, 4, 6)]
  district = ford(amounts)
  var held = [0, 0, 0]
  while [0, 1, 2]
        .filter(index => held[index] < amounts[index])
        .min_by(index => F64(held[index]) / F64(amounts[index]))
      is some(next) {
    for index in 0..3 {
      expect units_ahead(district, index + 1, next + 1, held[next]) == held[index]
    }

    held[next] += 1
  }
}

test "shares are compared exactly, however large the amounts" {
  district = ford([max_units, max_units - 1])
  expect is_owed_first(district, 2, max_units - 2, 1, max_units - 1)
  expect is_owed_first(district, 1, max_units / 2, 2, max_units / 2)
  expect units_ahead(district, 1, 2, max_units - 2) == max_units - 1
}

test "a peer keeps only the units that are owed first" {
  district = ford([10, 20, 10, 10])
  expect seniors_only(district, [7, 9, 3, 9, 1, 5], 2, 5) == [7, 3, 5, 2, 1, 0]
  expect seniors_only(district, [7, 9, 3, 9, 1, 5], 0, 8) == [8, 0, 0, 0, 0, 0]
  expect seniors_only(district, [7, 9, 3, 9, 1, 5], 5, 8) == [7, 9, 3, 9, 1, 8]
}
