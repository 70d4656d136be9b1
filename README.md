# River Rights in Drought

A library, with a small command, that tells a water commissioner who may draw from a branching river today. It serves minimum flows and then rights, oldest first, and can share a shortage among rights of one date. It counts returned water, cuts a junior only if a senior would get the water, shuts a ditch that would get too little to use unless a senior does better by keeping it open, and names who is behind every cut.

## The command

    stet build
    tmp/main examples/willow-river.json
    tmp/main --json < examples/willow-river.json

The report begins like this. [The rest](examples/willow-river.txt) has the minimum flows, the releases and each junction's balance.

    Right           Date        At           Wanted  May draw  Returns  Why no more
    Pioneer Ditch   1871-04-02  Forks            90        90       36
    Aspen Ranch     1879-06-15  Aspen Creek      40        30        0  the river has no more
    Highline Canal  1890-03-01  Dam              80        47       24  left for Pioneer Ditch
    Waterworks      1912-09-30  Town             20        11        0  left for the minimum flow at Town
    Aspen Orchard   1934-05-11  Aspen Creek      10         0        0  taken by Aspen Ranch
    Mesa Farm       1968-07-22  Dry Wash         12        12        0

Mesa Farm is the youngest, but isn't cut, since none of its water would get out of Dry Wash.

| Why no more | What would happen to one more unit |
|-|-|
| left for X | It's at the headgate, but X would go without it. |
| taken by X | X diverts it first. |
| carried past for X | It goes by in a junior's ditch, and X needs that ditch's return flow. |
| shared with X | X has the same date, and stands in the way. See [Sharing](#sharing). |
| the river has no more | It wouldn't arrive even with every other headgate shut. |

The exit code is 0 however dry the river is, 1 for a mistake in the basin, 2 for a wrong option or a file that can't be read, and 3 if output was lost.

## The basin

It's a JSON object with three lists, as in [the example](examples/willow-river.json). It may also say `same_date`, as below. Only `junctions` is required, and a misspelled field is refused.

| List | Required | Optional |
|-|-|-|
| `junctions` | `name` | `inflow`, `minimum_flow`, `flows_to`, and `loss_percent` for the reach down to it |
| `rights` | `name`, `date`, `at`, `amount` | `minimum_draw`, and `returns`, with a `percent` and an `at` that's farther downstream |
| `releases` | `owner`, `from`, `to`, `amount` | |

Amounts are whole numbers in any one unit, and the basin's water can add up to 10^18. Percentages have up to two decimal places. Each loss and return is rounded to the nearest unit, with a half going up, so choose a unit that's small enough not to argue over.

## Sharing

Rights of one date are served as they're listed, unless the basin says `"same_date": "shared"`. The only other value is `"as_listed"`. In the library, that's `same_date: :shared`. [This basin](examples/cedar-creek.json) shares:

    Right        Date        At             Wanted  May draw  Returns  Why no more
    Alder Ditch  1889-05-01  Upper Ford        120        60       15  shared with Birch Ditch
    Birch Ditch  1889-05-01  Lower Ford        100        50        0  shared with Alder Ditch
    Cedar Ditch  1889-05-01  Lower Ford         42        21        0  shared with Alder Ditch
    Spring Farm  1889-05-01  Spring Branch      30         6        0  the river has no more
    Newcomer     1950-03-01  Upper Ford         15         0        0  left for Cedar Ditch

A right's share is its permit divided by its amount. The next unit is owed to the right with the smallest share, or the first listed on a tie, and a unit that's owed earlier is senior to one owed later. So the three ditches each get half. Spring Farm's branch has run dry, so it's passed over and holds nobody back.

A cut's reason is about one more unit, with the other rights of the date, its peers, served their permits first. It names a minimum flow or an older right if it can. Otherwise "shared with" names the peer with the largest share whose shutdown alone would free the unit, or failing that, any peer that stands in the way. In JSON it's `{"shared_with": {"right": "Birch Ditch"}}`.

## Minimum draws

A right may state `minimum_draw`, the least that its ditch can use. It's a whole number, 0 if left out, and can't be larger than the right's `amount`. A right that would get some water, but less than that, is shut: it draws nothing and returns nothing. Exactly the minimum is enough. In [this basin](examples/sage-flat.json), Hill Ditch needs 2,000:

    Right       Date        At    Wanted  May draw  Returns  Why no more
    Town Canal  1880-05-01  Town   5,000     5,000        0
    Hill Ditch  1910-05-01  Ford   9,000         0        0  1,200 is too little to use; left for Town Canal
    Sage Farm   1935-05-01  Ford   1,500     1,200        0  left for Town Canal
    Newcomer    1960-05-01  Ford     800         0        0  left for Town Canal

A shut right's row says what it would have had, and why it couldn't have had more. In JSON and in the library, that permit alone has `too_little`, here 1200, just before its `cut`. Its water goes to the oldest who can use it, which is Sage Farm. Newcomer would get nothing anyway, so it has an ordinary cut.

Rights are shut one at a time, oldest first, and the water is handed out again after each. Among rights that share a date, the one that would get the smallest part of its minimum draw goes first, and the last listed on a tie. Then each is heard again, with the others still shut, and is opened if it would now have enough. So its row says what it would get if it alone were opened, and may name a right that draws only on that day. If that would be enough, but only until the trickles that it left others were shut, the row says what it would have then. Everyone else gets just what they would in a basin without the shut rights.

A right gives way to keep open a ditch that it lives on. Say Top has 600, and loses 90% on the way to Low, where the minimum flow is 30. Mill needs all of its 200, and returns them at Low:

    Right  Date        At   Wanted  May draw  Returns  Why no more
    Farm   1880-01-01  Top     500       400        0  left for the minimum flow at Low
    Mill   1890-01-01  Top     200       200      200

One more unit for Farm would shut Mill, and Farm could then have only 304. So it stops at the last unit that leaves Mill its minimum, and its row names whoever would go short with Mill shut. A right that would lose nothing by the shutdown needn't give way, and a ditch whose minimum isn't there is still shut. A ditch that's kept open today is also kept open, if it can be, on the day that a shut right's row tells of.

## The library

[src/basin.stet](src/basin.stet) has the input's types, and [src/allocation.stet](src/allocation.stet) has `allocate` and its answer. It does no input or output. From a module in src/:

```stet
import time
import ./allocation { allocate }
import ./basin { Basin, Junction, Right }

test "the README's library example" {
  date = time.Date.of(1890, 3, 1) else panic("that's a date")
  today = allocate(Basin {
    junctions: [Junction { name: "Ford", inflow: 10, minimum_flow: 4 }],
    rights: [Right { name: "Farm", date, at: "Ford", amount: 9 }],
  })

  expect today.permits[0].permitted == 6
  expect today.permits[0].cut == :left_for(:minimum_flow("Ford"))
}
```

Inside, `river` and `district` check the basin and put it in order, and `flow` and `storage` move the water. `settlement` hears each demand in turn, and `rulings` decides its case, with what-ifs from `trials`, `reroutes`, `ripples`, `chains` and `calls`. `trades` skips ahead when the same grants keep repeating. For a date that's shared, `shares` puts the units in order, `turns` hears the rights, `strides` gives them many turns at once and `objections` explains their cuts. `trickles` shuts the rights that would get too little, `lifelines` keeps open a ditch that another right lives on, and `rehearings` hears the shut rights again, on all cores. Five modules are only for the claims: `supplies` defines the water that any permits leave at each headgate, `reasons` and `shared_reasons` what each reason means, `harms` what follows from that, and `promises` what `allocate`'s answer has to say.

## What's proved

These hold of `allocate`'s answer, for every basin that it accepts, whenever the work finishes.

**The books**

- The river is the one that was given, and every right has one permit, under its own name. Rows are by date, and then as they were listed.
- Natural water balances exactly at every junction, with the stated losses and returns, and no flow is negative.
- Nobody is permitted more than their right, or water that isn't there.
- Every permit is 0 or at least the right's minimum draw.
- The flow that's reported for a minimum flow is what really passes its junction.
- Each release is delivered less exactly the stated losses, whatever anyone draws. Stored water balances at every junction.

**Who comes first**

- Minimum flows come first, and then older rights. One that's short couldn't have one more unit even with all of its juniors shut: the unit wouldn't arrive, or a senior or a peer would go short. A right's peers are the other rights of its date, in a basin that shares.
- Peers share pro rata. A short right couldn't have one more unit even if its peers also gave up every unit that's [owed later](#sharing): it wouldn't arrive, or one that's owed earlier would be lost.

A right that could have more by leaving an open ditch less than its minimum draw may be giving way. For such a right, the second rule is proved either of today, or of a day on which some juniors or peers with minimum draws are shut.

Only that much of those two rules is proved. It's about exactly one more unit, and it says little where someone lives on the return flow of those who would give way. The rest is only tested.

**Why a right is cut**

A right has a reason exactly when it's cut. The reason is true of one more unit, with any peers served their permits first. In the first three, X is a minimum flow or a senior, and is never a peer.

- **Left for X:** the unit is at the headgate, and X is the oldest who would go short if it were taken.
- **Taken by X:** the unit doesn't arrive. X draws at that junction or upstream, and shutting X would bring it, either alone or along with younger rights. If the cut right has no peers, X is the youngest whose shutdown alone would, where there's one.
- **Carried past for X:** the unit doesn't arrive. Shutting a junior would bring it, either alone or along with younger rights, but X would then go short.
- **Shared with X:** the unit can't be had as things are, and X is a peer that stands in the way. Shutting X would free the unit or help to bring it, or X would go short for it.
- **The river has no more:** the unit doesn't arrive, and wouldn't with any one other headgate shut, or with all of them.

For a right that may be giving way, the reason too is proved either of today or of such a day. Which ditches are shut on it, and that the right does better by giving way, are only tested.

A right that a reason names is drawing water. Anyone who would go short today if the unit were taken is at that junction or downstream, and would really have less.

**Rights that are shut for too little**

- A shut right draws and returns nothing. What it "would have had" is more than 0 and less than its minimum draw, so a right with no minimum draw is never shut.
- No right is shut that could draw exactly its minimum with every other permit unchanged, and no minimum flow made shorter. This is checked on every call, and a right that could is opened.
- For a shut right, "Who comes first" and "Why a right is cut" are proved only of some set of permits that the river could meet, which needn't be today's. So it's only tested that its figure is what it would get today, and that leaving it out changes no other permit. In rare tangles those two don't hold, as [Limits](#limits) says.

When several juniors are cut in part to bring a senior water, the program checks on every call that all stay within their rights and that no senior is left short.

## What's only tested

- Reading the basin, which basins are refused, and printing the answer.
- Against a slow model, on random basins: that no larger permit of any size would be harmless, that no single junior's shutdown would free one more unit at no senior's expense, that the ditch behind "carried past for" returns its water below the headgate, and that stored water's losses are booked to the right reaches.
- Against a linear program, on random basins with amounts up to a million: that no mix of partial cuts among the juniors would give a senior more. It allows for rounding: 20 units, plus what one unit at each junction is worth to that senior, and a mix may not use the last 20 units of a permit or of a junction's spare water.
- With sharing, against the slow model: that where nothing is returned, the permits are exactly those of handing out one unit at a time. With returns, that no larger permit would be harmless, and that no one peer or junior could free a unit by giving up its later ones. Also which of several true reasons is given: an older right before a peer, the youngest of those, and the peer with the largest share. The linear program is run on shared basins too, with the larger shares among the juniors.
- With minimum draws, against basins that leave the shut rights out: that where nothing is returned, just the right ones are shut, in the stated order, and every row is exactly what that right would have had. With returns, that leaving the shut rights out changes no other row, except in a circle, and that a shut right's row is that of a fresh day on which it's a trickle, if no ditch is being kept open. Also that no shut right could draw any larger amount than its minimum at nobody's cost, that minimums which are met change nothing, and that a shut right's row names no other shut right. A right that alone has a minimum either reports the permit that it had without, or is kept open, and then the oldest senior whom that affects has more than with it shut.
- In the tests of larger permits and of cuts, a change counts as harmless only if it still is once the ditches that it leaves a trickle are shut.
- That the quick what-ifs agree with routing the whole river.
- That it finishes, on long rivers of 200 to 400 rights and with amounts up to 10^15, and that some rivers of 200 rights that share or have minimum draws are quick. Not all are, as [Limits](#limits) says. Indexes and overflow are checked at run time.

## Limits

It never opens a junior's ditch for a senior's sake, so a senior can be short of water that a ditch could have brought. Where ditches go around losses, several quite different answers can then meet the rules, and it gives one of them. [NOTES.md](NOTES.md) has an example.

It searches for chains of partial cuts among the juniors, but not for every way of rounding them. In a few random basins in a hundred, some mix would round better for a senior, and 20 units is the most that a search found. A shutdown that can't deliver one unit can sometimes deliver several. Where a return equals or almost equals the loss that it bypasses, a unit of rounding can be worth thousands or more at the headgate.

Nor does it try every set of shutdowns to find who is behind a cut. Where no one shutdown would bring a whole unit, and some ditch brings more water than the river would, it can say "the river has no more" although shutting several others and leaving that ditch open would bring one.

A bushy river takes about 1.5 s with 3,000 rights and 20 s with 10,000. One losing stem with ditches around its reaches takes under a second with 200 rights, 2 s with 400 and a minute and a half with 1,000.

A ditch that returns very slightly less than the river would deliver leaves rounding to decide its permit, and the junior's largest harmless permit comes before speed. On 40 reaches with 200 rights, whole percentages such as 98% around two reaches of 1% take about a second at most, in millions or in billions. Closer ties leave a wait, which a larger unit avoids:

| Return | Around | Rights | Wait |
|-|-|-|-|
| 99% | two losses of 0.5% | 200, of millions or billions | up to 2 s |
| 99.8% | two of 0.1% | 200, of up to a million | up to 4 s |
| 99.8% | two of 0.1% | 200, of up to a billion | up to 11 s |
| 99.98% | two of 0.01% | two, of a billion or more | 7 s, for each time that such a ditch is heard |
| 98.01%, an exact tie | two of 1% | 200 that share, of up to a billion | 27 s |

With sharing, those limits apply between units. A right may skip a unit that rounding makes costly, and so end up with a larger share than its peers. Units go out in strides of up to a 64th of a right. Where ditches go around losses, that can lead to another of the answers that meet the rules than going one unit at a time would. On random rivers with heavy losses, six in a hundred differed by more than two units, and one or two in a hundred by over 2% of the largest right. On such rivers a right that's passed over by rounding can also stay behind its peers, once a senior has come to live on their return flow.

200 rights that share on five dates, along 40 reaches that lose up to 3% each, take under half a second in hundreds or in billions, if returns are at most 60%. With returns of up to 100%, half a second is typical, and the slowest of 300 such rivers in billions took 9 s. Larger basins are slower than if they didn't share: on five dates, a losing stem with 400 rights takes about 40 s, and a bushy river with 3,000 about a minute.

Rarely, rights shut and open one another in a circle. A right that has been opened three times then stays shut, and its row is from an earlier hearing. If that, or a fresh start, leaves a right shut whose minimum would cost nobody anything, it's opened from the permits as they stand. Leaving the shut rights out may then change other permits. It doesn't try every set of shutdowns for an answer that keeps both rules. It isn't proved that these openings come to an end, though they did in over two million such basins, and the program stops with a message if they ever repeat. Of small random basins, half of them built so that seniors live on ditches, that happened in about 1 in 20,000, and a row was out of date or told of later shutdowns in about 1 in 4,000.

Whether a ditch is kept open is decided one ditch at a time. Where several could stand in for each other, a senior can have less than another choice would give it, as in about 1 in 15,000 of those basins.

Each shut right's figure takes a whole day's work. Those are done side by side, so these times, from four cores, are up to three times as long on one. 200 rights with minimum draws, along the same 40 reaches, take about half a second if returns are at most 60%, shared on five dates or not. With returns of up to 100%, 2 s is typical, and the slowest of 20 took 15 s. With returns of 98% around two reaches of 1% they take 3 to 7 s, and if all 200 share one date and about half are shut, 2 to 6 s. Larger basins with many rights shut are slow: 1,000 peers at one junction take about a minute, and a bushy river with 3,000 rights about three minutes. The worst is a stem with heavy losses, where dozens of ditches depend on one another and each opening upsets the rest. With 200 rights that takes from 2 s to about a minute, and one with 400 had not finished after a quarter of an hour.
