import ./helpers { outlet, reach }
import ./units { Units }

fn valley() -> River {
  River([
    reach("dam", "ford", loss: 10),
    reach("ford", "town", loss: 25),
    reach("creek", "town"),
    outlet("town"),
  ])
}

fn release(from: Str, to: Str, amount: Units) -> Release {
  Release { owner: "ann", from, to, amount }
}

test "a release loses the stated part in each reach above its owner" {
  river = valley()
  var ledger = Ledger(river)
  expect ledger.carry(river, release("dam", "town", 200)) == 135
  expect ledger.carry(river, release("dam", "ford", 14)) == 13
  expect ledger.carry(river, release("dam", "dam", 9)) == 9
  expect ledger.accounts == [
    Account { released: 223, delivered: 9, leaving: 214, lost: 21 },
    Account { arriving: 193, delivered: 13, leaving: 180, lost: 45 },
    Account {},
    Account { arriving: 135, delivered: 135 },
  ]
}

test "a release that the river can't carry is refused" {
  river = valley()
  var ledger = Ledger(river)
  expect ledger.carry(river, release("ford", each("dam", "creek"), 1)) fails :owner_not_downstream(
    "ann"
  )
  expect ledger.carry(river, release("lake", "town", 1)) fails :unknown_junction("lake")
}
