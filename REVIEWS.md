# Reviews

## 2027-01-07, of 7765488

I ran the built command on 600,000 small random basins, with amounts up to 10^16, and saw no panic, hang or imbalance. I compared 200,000 shared basins without returns with handing out one unit at a time, and 40,000 with minimum draws with the same basins less their shut rights. I timed about 900 rivers of 200 rights and 40 reaches. Bad minimum draws and dates, repeated keys, odd names, circles, empty input, unreadable files and a full disk were all dealt with. I found one bug.

### Bug: 200 rights that share one date and have minimum draws take a minute or more

**Input.** This prints a basin with 40 reaches that lose nothing, and 200 rights of 100 to 10,000 units. Each returns half, and needs a quarter of its amount.

```python
import json
unit, inflow = 100, 50_000
junctions = [{"name": f"j{i}", "flows_to": f"j{i + 1}"} for i in range(40)] + [{"name": "j40"}]
junctions[0]["inflow"] = inflow
rights = [{
    "name": f"r{i}", "date": "1880-01-01", "at": f"j{i // 5}",
    "amount": (1 + i * 37 % 100) * unit, "minimum_draw": (1 + i * 37 % 100) * unit // 4,
    "returns": {"at": f"j{min(40, i // 5 + 1 + i % 3)}", "percent": 50},
} for i in range(200)]
print(json.dumps({"same_date": "shared", "junctions": junctions, "rights": rights}))
```

**Right answer.** A report within seconds. NOTES.md, from the ticket, says that 200 rights with minimum draws along 40 ordinary reaches "take seconds at most, shared or not". README.md gives 4 to 12 s for one date.

**What it did.** It took **62 s**, and shut 90 rights. With `unit, inflow = 10**7, 10**10` it took **95 s**, and shut 34. Without the minimum draws, each takes 0.1 s. A like river on two dates took about 30 s, and 6 of 500 random ones took over 25 s.

### For the owner to decide

README.md or NOTES.md allows each of these, but each could hurt a user. I saw them all, and the worst is first. Rights are oldest first, unless they share.

1. **One unit of rounding shuts a ditch, and costs the right that it was cut for 290.** Top has an inflow of 4,096, and loses 90% on the way to Low. Town wants 8,000 at Low. Ditch wants 971 at Top, needs it all, and returns 40% at Low. They share a date. Town gets 410, and Ditch gets nothing: "970 is too little to use; shared with Town". Without sharing, Town gets 700 and Ditch 971, which is better for both.
2. **A minimum flow is left short because a ditch is shut.** Top has 1,400, and two reaches of 50% lead to Low, where the minimum flow is 500. At Top, A wants 200, B 900, and C 500 with a minimum draw of 400. B and C return 40% at Low. A gets 0, B gets 900, C is shut at 349, and the minimum flow is 15 short. With C at 400 it would be met, and nobody would have less.
3. **A ditch is shut although its minimum would cost nobody anything.** Top has 600, and loses 90% on the way to Low, where the minimum flow is 30. At Top, Farm wants 500. Mill wants 200, needs it all, and returns it all at Low. Farm gets 304 and Mill is shut, "100 is too little to use; taken by Farm", while 296 flow past its headgate.
4. **A shut right's row blames a right that draws nothing.** Top has 500, and loses 10% on the way to Low, where the minimum flow is 450. At Top, Farm wants 10. Mill wants 700, needs 600, and returns it all at Low. Farm may draw 0, yet Mill's row says "490 is too little to use; taken by Farm". That came up in about 1 random basin in 8,000.
5. **A right that's shut moves water from a senior to a junior.** Top has 1,800, and loses 3% on the way to Mid, which adds 1,000 and flows to Low. The rights are A (400 at Top, returning 50% at Mid), B (600 at Mid), C (300 at Low), D (600 at Mid), E (900 at Low), F (900 at Low, needing 200), G (400 at Top), H (600 at Mid) and I (700 at Top). H and I return it all at Low. F is shut, H gets 500, and I gets 700. With F left out of the basin, H gets 582, and I gets 618.
6. **Two rights can take over four minutes.** Top has 10^9, and two reaches of 0.01% lead to Low. Town wants 10^9 at Low. Ditch wants 10^9 at Top, and returns 99.98% at Low. I stopped it at 240 s. The owner has already put the largest harmless permit before speed.
7. **A senior is told that the river has no more, though a ditch could bring it water.** In the example in NOTES.md, the 1880 town gets 0, and the 1890 farm gets 100. The owner has already accepted this too.

I never saw a right opened three times. I didn't build a case where only a particular set of shutdowns would bring a unit.
