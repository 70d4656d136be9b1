# Reviews

## 2027-01-07, of 7765488

I ran the built command on 600,000 small random basins, with amounts up to 10^16, and saw no panic, hang or imbalance. I compared 200,000 shared basins without returns with handing out one unit at a time, and 40,000 with minimum draws with the same basins less their shut rights. I timed about 900 rivers of 200 rights and 40 reaches. Bad minimum draws and dates, repeated keys, odd names, circles, empty input, unreadable files and a full disk were all dealt with. I found one bug.

### Bug: 200 rights that share one date and have minimum draws take a minute or more

**Input.** This prints a basin with 40 reaches that lose nothing, and 200 rights of 100 to 10,000 units. Each returns half, and needs a quarter of its amount.

```python
import json
unit, inflow = 100, 50_000
junctions = [{"name": f"j{i}", "flows_to": f"j{i + 1}"} for i in range(40)] + [{"name": "j40"}]
junctions[0]["inflow"] = inflow
rights = [{
    "name": f"r{i}", "date": "1880-01-01", "at": f"j{i // 5}",
    "amount": (1 + i * 37 % 100) * unit, "minimum_draw": (1 + i * 37 % 100) * unit // 4,
    "returns": {"at": f"j{min(40, i // 5 + 1 + i % 3)}", "percent": 50},
} for i in range(200)]
print(json.dumps({"same_date": "shared", "junctions": junctions, "rights": rights}))
```

**Right answer.** A report within seconds. NOTES.md, from the ticket, says that 200 rights with minimum draws along 40 ordinary reaches "take seconds at most, shared or not". README.md gives 4 to 12 s for one date.

**What it did.** It took **62 s**, and shut 90 rights. With `unit, inflow = 10**7, 10**10` it took **95 s**, and shut 34. Without the minimum draws, each takes 0.1 s. A like river on two dates took about 30 s, and 6 of 500 random ones took over 25 s.

### For the owner to decide

README.md or NOTES.md allows each of these, but each could hurt a user. I saw them all, and the worst is first. Rights are oldest first, unless they share.

1. **One unit of rounding shuts a ditch, and costs the right that it was cut for 290.** Top has an inflow of 4,096, and loses 90% on the way to Low. Town wants 8,000 at Low. Ditch wants 971 at Top, needs it all, and returns 40% at Low. They share a date. Town gets 410, and Ditch gets nothing: "970 is too little to use; shared with Town". Without sharing, Town gets 700 and Ditch 971, which is better for both.
2. **A minimum flow is left short because a ditch is shut.** Top has 1,400, and two reaches of 50% lead to Low, where the minimum flow is 500. At Top, A wants 200, B 900, and C 500 with a minimum draw of 400. B and C return 40% at Low. A gets 0, B gets 900, C is shut at 349, and the minimum flow is 15 short. With C at 400 it would be met, and nobody would have less.
3. **A ditch is shut although its minimum would cost nobody anything.** Top has 600, and loses 90% on the way to Low, where the minimum flow is 30. At Top, Farm wants 500. Mill wants 200, needs it all, and returns it all at Low. Farm gets 304 and Mill is shut, "100 is too little to use; taken by Farm", while 296 flow past its headgate.
4. **A shut right's row blames a right that draws nothing.** Top has 500, and loses 10% on the way to Low, where the minimum flow is 450. At Top, Farm wants 10. Mill wants 700, needs 600, and returns it all at Low. Farm may draw 0, yet Mill's row says "490 is too little to use; taken by Farm". That came up in about 1 random basin in 8,000.
5. **A right that's shut moves water from a senior to a junior.** Top has 1,800, and loses 3% on the way to Mid, which adds 1,000 and flows to Low. The rights are A (400 at Top, returning 50% at Mid), B (600 at Mid), C (300 at Low), D (600 at Mid), E (900 at Low), F (900 at Low, needing 200), G (400 at Top), H (600 at Mid) and I (700 at Top). H and I return it all at Low. F is shut, H gets 500, and I gets 700. With F left out of the basin, H gets 582, and I gets 618.
6. **Two rights can take over four minutes.** Top has 10^9, and two reaches of 0.01% lead to Low. Town wants 10^9 at Low. Ditch wants 10^9 at Top, and returns 99.98% at Low. I stopped it at 240 s. The owner has already put the largest harmless permit before speed.
7. **A senior is told that the river has no more, though a ditch could bring it water.** In the example in NOTES.md, the 1880 town gets 0, and the 1890 farm gets 100. The owner has already accepted this too.

I never saw a right opened three times. I didn't build a case where only a particular set of shutdowns would bring a unit.

## 2027-01-07, of 0cb2fe4

I looked where the review above didn't: whole percentages that nearly tie, branching rivers with minimum flows, releases, and pairs of basins that should agree. I ran the built command on 880,000 small random basins, some with amounts from 0 to 10^18 side by side, and saw no panic or hang. I compared 116,000 with the same basin less its juniors, and 75,000 with the basin listed backward or beside an unrelated river. In 155,000 I compared rights at one headgate, and opened each of several shut rights afresh. I timed 5,200 rivers of 200 rights. Releases (3,000 basins, against a model), odd ways of writing numbers, control characters in names and a chain of 100,000 junctions were all dealt with. I didn't call the library except through the command. I found one bug, and no answer that the documents rule out.

### Bug: 200 rights take one to three minutes if some return 98% around two reaches of 1%

**Input.** This prints a basin with 40 reaches that lose 1% each, and 200 rights on five dates, of 10,000 to a million units. Every third returns 98% two reaches down, as a hatchery might. None has a minimum draw.

```python
import json
unit, same_date = 10_000, "shared"
junctions = [{"name": f"j{i}", "flows_to": f"j{i + 1}", "loss_percent": 1} for i in range(40)]
junctions.append({"name": "j40"})
junctions[0]["inflow"] = 500 * unit
rights = [{
    "name": f"r{i}", "date": f"{1880 + i % 5}-01-01", "at": f"j{i * 7 % 38}",
    "amount": (1 + i * 37 % 100) * unit,
} for i in range(200)]
for i in range(0, 200, 3):
    rights[i]["returns"] = {"at": f"j{i * 7 % 38 + 2}", "percent": 98}
print(json.dumps({"same_date": same_date, "junctions": junctions, "rights": rights}))
```

**Right answer.** A report within seconds. NOTES.md says that "200 rights on five dates, along 40 reaches that lose up to 3% each, take seconds at most", and README.md gives 9 s as the slowest such river, in billions and with returns of up to 100%. The owner did accept a wait for a near tie, but README.md shows that for a billion units and losses of 0.1% or less. This is whole percentages and a million units, on the very river that's promised to be quick.

**What it did.** It took **51 to 61 s**, and **142 s** with `"as_listed"`. The time grows with the amounts: 0.4 s with `unit = 10`, 2.4 s with 100, 20 s with 1,000 and **196 s** with 10^7. With returns of 97% or 99% in place of 98% it takes about a second or less, but 97% around three reaches also ran past 20 s. At least nine of the 5,200 random rivers took 40 to 98 s, three of them with minimum draws. All nine had some returns of 95 to 99%.

### For the owner to decide

README.md or NOTES.md allows each of these, and I saw them all. The numbers go on from the list above. Rights are oldest first, unless they share.

8. **A senior is shut and a junior gets its water, because of a third right that draws nothing.** Top has 233, and loses 2% on the way to Mid, which adds 266 and has a minimum flow of 300. Mid flows to Low, which adds 200. The rights are A (600 at Low), B (300 at Low, needing 240), C (300 at Mid), D (100 at Mid, needing 10) and E (900 at Top). D and E return it all at Low. B is shut, and so is D, "4 is too little to use; left for the minimum flow at Mid", while E gets 100. With B left out of the basin, D gets 100 and E gets 0, and C gets 94 in place of 96. It's item 5 at its worst. In 13 of 155,000 basins, a shut right was open, with over 30 units more than its row said, once the other shut rights were left out. All 13 had a ditch that returns 100%.
9. **The same happens among peers.** Top has 6,000, and loses 3% on the way to Mid, which flows to Low. A (4,000 at Top), B (2,000 at Mid, needing 1,000), C (4,000 at Low), D (6,000 at Low), E (5,000 at Mid) and F (7,000 at Low, needing 3,500) share a date. A and B return it all at Low. F is shut, and so is B, at 924, while A gets 99% of its right. With F left out, A and B each get 66%, and nobody else loses 1% of their permit.
10. **A junior's one unit shuts a senior, and nobody else gains.** Top has 500, and reaches of 10% lead to Mid and then Low. Town wants 500 at Low. Ditch wants 600 at Top, needs 60, and returns 80% at Low. Town gets 405, and Ditch 107. Now add Newcomer, who wants 700 at Mid and returns 50% at Low. Town still gets 405, Newcomer gets 1, and Ditch is shut: "17 is too little to use; left for Town".
11. **One date with minimum draws is slow even at a single junction.** With an inflow of 200,000 and 1,000 shared rights of 1,000 that each need 400, it takes 62 s, against 0.4 s without the minimums. Try this too when the first review's bug is fixed.
12. **"The river has no more", though shutting two farms would bring a unit.** This is the case that the review above didn't build. Top has 100, and loses 90% on the way to Low. At Top, A wants 3, B 3, and C 94, which it returns at Low. Town wants 200 at Low, and gets 94. With A and B shut it gets 95. Only the reason suffers, since both are senior to Town.
