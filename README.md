# River Rights in Drought

In a dry summer, a water commissioner has to tell irrigators who may draw from a river today. She describes the river and its rights, and this program works out each permit and names who is behind every cut. It serves minimum flows first and then rights, oldest first. It counts the water that returns to the river, and it only cuts a junior if a senior would get the water. It's a library, with a small command that drives it.

## A first basin

This river has 100 units at Ford, and loses a fifth of its flow on the way to Town. Run these commands at the top of the project:

```sh
stet build
tmp/main <<'JSON'
{
  "junctions": [
    { "name": "Ford", "inflow": 100, "flows_to": "Town", "loss_percent": 20 },
    { "name": "Town" }
  ],
  "rights": [
    { "name": "Town Canal", "date": "1880-05-01", "at": "Town", "amount": 60 },
    { "name": "Hill Farm", "date": "1910-05-01", "at": "Ford", "amount": 50 }
  ]
}
JSON
```

The second one prints this report:

```text
Right       Date        At    Wanted  May draw  Returns  Why no more
Town Canal  1880-05-01  Town      60        60        0
Hill Farm   1910-05-01  Ford      50        25        0  left for Town Canal

Natural water at  Inflow  Arriving  Returned  Diverted  Leaving  Lost below
Ford                 100         0         0        25       75          15
Town                   0        60         0        60        0           0
```

Town Canal is the older right, and 75 units have to leave Ford for its 60 to arrive. So Hill Farm may draw only 25.

The command also reads a file, as in `tmp/main examples/willow-river.json`, and with `--json` it prints JSON in place of tables. [That basin](examples/willow-river.json) has branches, return flows, a minimum flow and a release of stored water, and [its report](examples/willow-river.txt) shows them all. Its youngest right isn't cut, since none of that water would get out of Dry Wash.

The exit code is 0 however dry the river is. It's 1 for a mistake in the basin, 2 for a wrong option or a file that can't be read, and 3 if output was lost.

## Describing a basin

A basin is a JSON object with three lists, and it may also say [`same_date`](#sharing). Only `junctions` is required, and a misspelled field is refused.

| List | Required | Optional |
|-|-|-|
| `junctions` | `name` | `inflow`, `minimum_flow`, `flows_to`, and `loss_percent` for the reach down to it |
| `rights` | `name`, `date`, `at`, `amount` | `minimum_draw`, and `returns`, with a `percent` and an `at` that's farther downstream |
| `releases` | `owner`, `from`, `to`, `amount` | |

Amounts are whole numbers in any one unit, and the basin's water can add up to 10^18. Percentages have up to two decimal places. Each loss and return is rounded to the nearest unit, with a half going up, so choose a unit that's small enough not to argue over.

## Reading a cut

A right that gets less than it wants has one reason, which says what would happen to one more unit.

| Why no more | What would happen to one more unit |
|-|-|
| left for X | It's at the headgate, but X would go without it. |
| taken by X | X diverts it first. |
| carried past for X | It goes by in a junior's ditch, and X needs that ditch's return flow. |
| shared with X | X has the same date, and stands in the way. See [Sharing](#sharing). |
| the river has no more | It wouldn't arrive even with every other headgate shut. |

If several seniors would go without the unit, the oldest is named. If several take it upstream, the youngest whose shutdown would deliver it is named.

## Sharing

Rights of one date are served as they're listed, unless the basin says `"same_date": "shared"`. The only other value is `"as_listed"`. In the library, that's `same_date: :shared`. [This basin](examples/cedar-creek.json) shares:

    Right        Date        At             Wanted  May draw  Returns  Why no more
    Alder Ditch  1889-05-01  Upper Ford        120        60       15  shared with Birch Ditch
    Birch Ditch  1889-05-01  Lower Ford        100        50        0  shared with Alder Ditch
    Cedar Ditch  1889-05-01  Lower Ford         42        21        0  shared with Alder Ditch
    Spring Farm  1889-05-01  Spring Branch      30         6        0  the river has no more
    Newcomer     1950-03-01  Upper Ford         15         0        0  left for Cedar Ditch

A right's share is its permit divided by its amount. The next unit is owed to the right with the smallest share, or the first listed on a tie, and a unit that's owed earlier is senior to one owed later. So the three ditches each get half. Spring Farm's branch has run dry, so it's passed over and holds nobody back.

A cut's reason is about one more unit, with the other rights of the date, its peers, served their permits first. It names a minimum flow or an older right if it can. Otherwise "shared with" names the peer with the largest share whose shutdown alone would free the unit, or failing that, any peer that stands in the way. In JSON it's `{"shared_with": {"right": "Birch Ditch"}}`.

## Minimum draws

A right may state `minimum_draw`, the least that its ditch can use. It's a whole number, 0 if left out, and can't be larger than the right's `amount`. Some water, but less than that, is a trickle. A right that would get a trickle is shut, which means that it draws nothing and returns nothing. Exactly the minimum is enough. In [this basin](examples/sage-flat.json), Hill Ditch needs 2,000:

    Right       Date        At    Wanted  May draw  Returns  Why no more
    Town Canal  1880-05-01  Town   5,000     5,000        0
    Hill Ditch  1910-05-01  Ford   9,000         0        0  1,200 is too little to use; left for Town Canal
    Sage Farm   1935-05-01  Ford   1,500     1,200        0  left for Town Canal
    Newcomer    1960-05-01  Ford     800         0        0  left for Town Canal

A shut right's row gives its figure, which is what it would have had, and says why it couldn't have had more. In JSON and in the library, that permit alone has `too_little`, here 1200, just before its `cut`. Its water goes to the oldest who can use it, which is Sage Farm. Newcomer would get nothing anyway, so it has an ordinary cut.

Rights are shut one at a time, oldest first, and the water is handed out again after each. Among rights that share a date, the one that would get the smallest part of its minimum draw goes first, and the last listed on a tie. Then each is heard again, with the others still shut, and is opened if it would now have enough. Everyone else gets just what they would in a basin without the shut rights.

### Giving way

A right gives way to keep open a ditch that it lives on. Say Top has 600, and loses 90% on the way to Low, where the minimum flow is 30. Mill needs all of its 200, and returns them at Low:

    Right  Date        At   Wanted  May draw  Returns  Why no more
    Farm   1880-01-01  Top     500       400        0  left for the minimum flow at Low
    Mill   1890-01-01  Top     200       200      200

One more unit for Farm would shut Mill, and Farm could then have only 304. So it stops at the last unit that leaves Mill its minimum, and its row names whoever would go short with Mill shut. A right that would lose nothing by the shutdown needn't give way, and a ditch whose minimum isn't there is still shut.

### A shut right's figure

A shut right's row tells of the day on which it alone is opened, so it may name a right that draws only on that day. If it would have enough there, but only until the trickles that it left others were shut, the row says what it would have then.

A ditch that's kept open today is also kept open on that day, if it can be. But in its figure, a shut right doesn't give way to a ditch that needs no keeping open today. Say Top has 400, and loses 25% on the way to a minimum flow of 240 at Low. At Top, Farm wants 340 and needs 260. The younger Mill wants 900, needs 280 and returns it all at Low. Farm is shut, so Mill has plenty without anyone giving way. Farm is told that 160 is too little to use, though with no minimum draw it would stop at 120, to leave Mill its 280.

## Limits

A commissioner is likeliest to meet these:

- **No junior's ditch is opened for a senior's sake.** A ditch only gets water that older rights can spare, so a senior can be short of water that a ditch could have brought. Say 100 units lie above a dry reach, where an 1890 farm uses them up, and a 1900 ditch would carry 80% to an 1880 town below. The farm gets 100, and the town is told that the river has no more.
- **There can be more than one fair answer.** Where ditches go around losses, several quite different answers can meet the rules, and the program gives one of them.
- **Rounding can cost a senior some units.** The program searches for chains of partial cuts among the juniors, but not for every way of rounding them. In a few random basins in a hundred, some mix would round better for a senior. One basin is known where it would give 27 units more, and no upper limit is proved. A shutdown that can't deliver one unit can sometimes deliver several. Where a return equals or almost equals the loss that it bypasses, a unit of rounding can be worth thousands or more at the headgate.
- **Shares can be uneven.** With sharing, the limits above apply between units. A right may skip a unit that rounding makes costly, and so end up with a larger share than its peers. Units go out in strides of up to a 64th of a right. Where ditches go around losses, that can lead to another of the fair answers than going one unit at a time would. On random rivers with heavy losses, six in a hundred differed by more than two units, and one or two in a hundred by over 2% of the largest right. On such rivers a right that's passed over by rounding can also stay behind its peers, once a senior has come to live on their return flow.
- **A large basin can take minutes or more,** above all if many of its rights are shut. See [Waits](#waits).

These are rare. The counts are of small random basins, half of them built so that seniors live on ditches.

- **"The river has no more" can miss a set of shutdowns.** The program doesn't try every set. Where no one shutdown would bring a whole unit, and some ditch brings more water than the river would, it can give that reason although shutting several others and leaving that ditch open would bring one.
- **A shut right's row can be out of date.** Rights can shut and open one another in a circle. One that has been opened three times then stays shut, and its row is from an earlier hearing. A row was out of date, or told of later shutdowns, in about 1 basin in 4,000.
- **Another choice of ditch can be better for a senior.** Whether a ditch is kept open is decided one ditch at a time. Where several could stand in for each other, a senior can have less than another choice would give it, as in about 1 basin in 15,000.
- **Leaving the shut rights out can change other permits.** If a circle or a fresh start leaves a right shut whose minimum would cost nobody anything, it's forced open from the permits as they stand. In about 1 basin in 20,000, the other permits then differed from those of the basin without its shut rights. The program doesn't try every set of shutdowns for an answer that avoids both faults.
- **It isn't proved that forcing rights open comes to an end.** If those openings ever repeated, the program would stop with a message. That didn't happen once in over two million basins.

### Waits

The rules come before speed, at any size. Two things cost the most time. A ditch that returns very slightly less than the river would deliver leaves rounding to decide its permit, and the program still finds the largest one that's harmless. A larger unit avoids that wait. Each shut right's figure, and each opening, takes a whole day's work. The figures are worked out side by side, so the times with minimum draws, which are from four cores, are up to three times as long on one.

In this table, an ordinary river has 40 reaches that lose up to 3% each. A near tie is on 40 reaches too, unless it has only two rights.

| River | Rights | Wait |
|-|-|-|
| Ordinary, with returns of up to 60% | 200 that share on five dates, in hundreds or billions | under half a second |
| Ordinary, with returns of up to 100% | the same | typically half a second, and 9 s for the slowest of 300 |
| Ordinary, with returns of up to 60% | 200 with minimum draws, shared on five dates or not | about half a second |
| Ordinary, with returns of up to 100% | the same | typically 2 s, and 15 s for the slowest of 20 |
| 40 reaches | 200 with minimum draws that share one date, about half of them shut | 2 to 6 s |
| Bushy | 3,000 | about 1.5 s |
| Bushy | 10,000 | about 20 s |
| Bushy | 3,000 that share on five dates | about a minute |
| Bushy | 3,000, many of them shut | about three minutes |
| One junction | 1,000 that share, many of them shut | about a minute |
| One losing stem, with ditches around its reaches | 200 | under a second |
| The same | 400 | 2 s |
| The same | 1,000 | a minute and a half |
| The same | 400 that share on five dates | about 40 s |
| A stem with heavy losses, where dozens of ditches depend on one another | 200, many of them shut | from 2 s to about a minute |
| The same | 400, many of them shut | not finished after a quarter of an hour |
| A near tie in whole percentages, such as 98% returned around two losses of 1% | 200, of millions or billions | about a second at most |
| 98% around two losses of 1% | 200 with minimum draws | 3 to 7 s |
| 99% around two losses of 0.5% | 200, of millions or billions | up to 2 s |
| 99.8% around two losses of 0.1% | 200, of up to a million | up to 4 s |
| The same | 200, of up to a billion | up to 11 s |
| 99.98% around two losses of 0.01% | two, of a billion or more | 7 s each time that the ditch is heard |
| 98.01% around two losses of 1%, an exact tie | 200 that share, of up to a billion | 27 s |

## What's proved

These hold of the library's answer, for every basin that it accepts, whenever the work finishes.

**The books**

- The river is the one that was given, and every right has one permit, under its own name. Rows are by date, and then as they were listed.
- Natural water balances exactly at every junction, with the stated losses and returns, and no flow is negative.
- Nobody is permitted more than their right, or water that isn't there.
- Every permit is 0 or at least the right's minimum draw.
- The flow that's reported for a minimum flow is what really passes its junction.
- Each release is delivered less exactly the stated losses, whatever anyone draws. Stored water balances at every junction.

**Who comes first**

- Minimum flows come first, and then older rights. One that's short couldn't have one more unit even with all of its juniors shut: the unit wouldn't arrive, or a senior or a peer would go short. A right's peers are the other rights of its date, in a basin that shares.
- Peers share pro rata. A short right couldn't have one more unit even if its peers also gave up every unit that's [owed later](#sharing): it wouldn't arrive, or one that's owed earlier would be lost.

A right that could have more by leaving an open ditch less than its minimum draw may be giving way. That it could is checked on every call. For such a right, the second rule is proved either of today, or of a day on which some juniors or peers with minimum draws are shut.

Only that much of those two rules is proved. The proof is about exactly one more unit, and it says little where someone lives on the return flow of those who would give way. The rest is only tested.

**Why a right is cut**

A right has a reason exactly when it's cut. The reason is true of one more unit, with any peers served their permits first. In the first three, X is a minimum flow or a senior, and is never a peer.

- **Left for X:** the unit is at the headgate, and X is the oldest who would go short if it were taken.
- **Taken by X:** the unit doesn't arrive. X draws at that junction or upstream, and shutting X would bring it, either alone or along with younger rights. If the cut right has no peers, X is the youngest whose shutdown alone would, where there's one.
- **Carried past for X:** the unit doesn't arrive. Shutting a junior would bring it, either alone or along with younger rights, but X would then go short.
- **Shared with X:** the unit can't be had as things are, and X is a peer that stands in the way. Shutting X would free the unit or help to bring it, or X would go short for it.
- **The river has no more:** the unit doesn't arrive, and wouldn't with any one other headgate shut, or with all of them.

For a right that may be giving way, the reason too is proved either of today or of such a day. Which ditches are shut on it, and that the right does better by giving way, are only tested.

If an open right's reason names another right, that one is drawing water. Anyone who would go short today if the unit were taken is at that junction or downstream, and would really have less.

**Rights that are shut for too little**

- A shut right draws and returns nothing. What it "would have had" is more than 0 and less than its minimum draw, so a right with no minimum draw is never shut.
- No right is shut that could draw exactly its minimum with every other permit unchanged, and no minimum flow made shorter. This is checked on every call, and a right that could is opened.
- For a shut right, "Who comes first" and "Why a right is cut" are proved only of some set of permits that the river could meet, which needn't be today's. So it's only tested that its figure is what it would get today, and that leaving it out changes no other permit. In rare tangles those two don't hold, as [Limits](#limits) says.

When several juniors are cut in part to bring a senior water, the program checks on every call that all stay within their rights and that no senior is left short.

## What's only tested

- Tests cover reading the basin, which basins are refused, and printing the answer.
- A slow model checks random basins. It finds that no larger permit of any size would be harmless, and that no single junior's shutdown would free one more unit at no senior's expense. It also checks that the ditch behind "carried past for" returns its water below the headgate, and that stored water's losses are booked to the right reaches.
- A linear program checks, on random basins with amounts up to a million, that no mix of partial cuts among the juniors would give a senior more. For rounding, it allows 20 units plus what one unit at each junction is worth to that senior, and a mix may not use the last 20 units of a permit or of a junction's spare water. It's run on shared basins too, with the larger shares among the juniors.
- With sharing and no returns, the slow model checks that the permits are exactly those of handing out one unit at a time. With returns, it checks that no larger permit would be harmless, and that no one peer or junior could free a unit by giving up its later ones. It also checks which of several true reasons is given: an older right before a peer, the youngest of those, and the peer with the largest share.
- Basins with minimum draws are compared with basins that leave the shut rights out. Where nothing is returned, just the right ones are shut, in the stated order, and every row is exactly what that right would have had. With returns, leaving the shut rights out changes no other row, except in a circle. If no ditch is being kept open, a shut right's row is that of a fresh day on which it's a trickle.
- Other tests check that no shut right could draw any larger amount than its minimum at nobody's cost, that minimums which are met change nothing, and that a shut right's row names no other shut right. A right that alone has a minimum either reports the permit that it had without, or is kept open, and then the oldest senior whom that affects has more than with it shut.
- In the tests of larger permits and of cuts, a change counts as harmless only if it still is once the ditches that it leaves a trickle are shut.
- The quick what-ifs are compared with routing the whole river.
- It's only tested that the work finishes, on rivers of up to 3,000 rights and on small ones with amounts up to 10^15. Some rivers of 200 rights that share or have minimum draws are timed as well. Indexes and overflow are checked at run time.

To run the proofs and the tests, use `stet prove --thorough` and `stet test --thorough --scripts`.

## The library

[src/basin.stet](src/basin.stet) has the input's types, and [src/allocation.stet](src/allocation.stet) has `allocate` and its answer. It does no input or output. From a module in src/:

```stet
import time
import ./allocation { allocate }
import ./basin { Basin, Junction, Right }

test "the README's library example" {
  date = time.Date.of(1890, 3, 1) else panic("that's a date")
  today = allocate(Basin {
    junctions: [Junction { name: "Ford", inflow: 10, minimum_flow: 4 }],
    rights: [Right { name: "Farm", date, at: "Ford", amount: 9 }],
  })

  expect today.permits[0].permitted == 6
  expect today.permits[0].cut == :left_for(:minimum_flow("Ford"))
}
```

The modules divide the work like this:

- `river` and `district` check the basin and put it in order, and `flow` and `storage` move the water.
- `days` gives the steps of a day, and the rule that each serves. It's the place to start reading.
- `settlement` hears each demand in turn, and `rulings` decides its case, with what-ifs from `trials`, `reroutes`, `ripples`, `chains` and `calls`. `shortages` finds who has the water that doesn't arrive, and `trades` skips ahead when the same grants keep repeating.
- For a date that's shared, `shares` puts the units in order, `turns` hears the rights, `strides` gives them many turns at once and `objections` explains their cuts.
- `trickles` shuts the rights that would get too little, and `guesses` hurries that along in a large basin. `lifelines` keeps open a ditch that another right lives on, `rehearings` hears the shut rights again, and `circles` forces open one that's still shut for nothing.
- Six modules are for the claims. `supplies` defines the water that any permits leave at each headgate, and `reasons`, `shared_reasons` and `giving_way` define what each reason means. `harms` proves what follows from that, and `promises` says what `allocate`'s answer has to say.

[NOTES.md](NOTES.md) lists the rules that must always hold, and the finer ones that this page leaves out.
