// Writes an allocation as tables for a person to read.
import unicode { Align }
import ./allocation { Allocation, Balance, Cut, Delivery, MinimumFlow, Permit, Senior }

pub fn report(allocation: Allocation) -> Text {
  var sections: List<Text> = [permit_table(allocation.permits)]
  if not allocation.minimum_flows.is_empty() {
    sections.push(minimum_table(allocation.minimum_flows))
  }

  sections.push(natural_table(allocation.balances))
  if not allocation.deliveries.is_empty() {
    sections.push(delivery_table(allocation.deliveries))
    sections.push(stored_table(allocation.balances))
  }

  sections.join("\n")
}

fn permit_table(permits: [Permit]) -> Text {
  rows = permits.map(permit => {
    row(
      [permit.right, "{permit.date}", permit.at],
      [permit.wanted, permit.permitted, permit.returned],
    ) + [why_no_more(permit)]
  })

  layout(["Right", "Date", "At"], ["Wanted", "May draw", "Returns"], rows, remark: "Why no more")
}

fn why_no_more(permit: Permit) -> Text {
  cut = permit.cut else return ""
  trickle = permit.too_little else return describe(cut)
  "{trickle.with_commas()} is too little to use; {describe(cut)}"
}

fn describe(cut: Cut) -> Text {
  match cut {
    :left_for(senior) => "left for {name_of(senior)}"
    :carried_past_for(senior) => "carried past for {name_of(senior)}"
    :taken_by(senior) => "taken by {name_of(senior)}"
    :shared_with(peer) => "shared with {name_of(peer)}"
    :no_water => "the river has no more"
  }
}

fn name_of(senior: Senior) -> Text {
  match senior {
    :right(name) => name
    :minimum_flow(junction) => "the minimum flow at {junction}"
  }
}

fn minimum_table(minimums: [MinimumFlow]) -> Text {
  rows = minimums.map(minimum => {
    row(
      [minimum.at],
      [minimum.required, minimum.flowing, max(minimum.required - minimum.flowing, 0)],
    )
  })

  layout(["Minimum flow at"], ["Required", "Flowing", "Short"], rows)
}

fn delivery_table(deliveries: [Delivery]) -> Text {
  rows = deliveries.map(delivery => {
    Delivery { release, delivered } = delivery
    row(
      [release.owner, release.from, release.to],
      [release.amount, release.amount - delivered, delivered],
    )
  })

  layout(["Release for", "From", "To"], ["Released", "Lost", "Delivered"], rows)
}

fn natural_table(balances: [Balance]) -> Text {
  rows = balances.map(balance => {
    water = balance.natural
    row(
      [balance.junction],
      [water.inflow, water.arriving, water.returned, water.diverted, water.leaving, water.lost],
    )
  })

  layout(
    ["Natural water at"],
    ["Inflow", "Arriving", "Returned", "Diverted", "Leaving", "Lost below"],
    rows,
  )
}

fn stored_table(balances: [Balance]) -> Text {
  rows = balances.map(balance => {
    water = balance.stored
    row(
      [balance.junction],
      [water.released, water.arriving, water.delivered, water.leaving, water.lost],
    )
  })

  layout(["Stored water at"], ["Released", "Arriving", "Delivered", "Leaving", "Lost below"], rows)
}

fn row(take labels: List<Text>, amounts: [Int]) -> List<Text> {
  labels + amounts.map(amount => amount.with_commas())
}

// Every table has columns of labels, then columns of amounts, and perhaps a last one of remarks.
fn layout(
  labels: List<Text>,
  amounts: List<Text>,
  rows: List<List<Text>>,
  remark: Str = "",
) -> Text {
  alignments = labels.map(_ => Align.left) + amounts.map(_ => Align.right)
  unicode.format_table([labels + amounts + [remark]] + rows, alignments)
}
