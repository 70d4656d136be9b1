# Notes

## Open questions about the spec
- **What if a right stands between a senior and the ditch that it lives on?** Say Farm lives on Mill's return, and Orchard, which is younger than Farm and older than Mill, takes the water that Mill's minimum needs. For now Mill is shut and Farm has less, since Orchard would lose nothing by the shutdown and so needn't give way.
- **Are rules 12 and 13 worth their time on a very large river?** For now they are, since the ticket makes no exception for size. Each figure and each opening takes a whole day's work, so a basin of many hundreds of rights with many shut takes minutes, or far longer if its losses are heavy (README.md, Limits).

## Rules that must always hold
1. Water balances exactly at every junction, in whole units.
2. Nobody is permitted more than their right, or water that isn't there.
3. No right or minimum flow goes short for the sake of a junior, except by rounding, or where only opening another junior's ditch would bring it the water. A right that's shut has no call on the water that it can't use.
4. Nobody is cut for a senior who couldn't receive any of that water.
5. Every cut names the senior right or minimum flow behind it, or the right that it shares with, or else says that the river has no more to give.
6. Released storage reaches its owner, less the stated losses, whatever anyone else draws.
7. With sharing, no right goes short for the sake of one of its own date that has a larger share, with the same exceptions as rule 3. Giving way to keep a ditch open is for a right's own sake, and breaks neither rule.
8. Nobody is held back for a right of their own date that couldn't receive the water, and "shared with" always names another right of that date.
9. Every permit is either 0 or at least the right's minimum draw.
10. A basin with no minimum draws pays nothing for them, in its answers or in time.
11. No right is shut that could draw its minimum with every other permit unchanged, and no minimum flow made shorter.
12. Leaving the shut rights out of the basin changes nobody else's permit. Where no answer is found that keeps both, rule 11 wins.
13. A shut right's figure is what it would get today if it alone were opened, as README.md explains it.

## Other rules that a user would notice
- Minimum flows have no date, and come before every right. Stored water in passing doesn't count toward them.
- A minimum flow is measured below its junction's headgates. One that the river can't meet is reported as short, and isn't an error.
- Where two minimum flows compete, the one upstream comes first.
- Channels don't split, and a loss is a percentage of what enters the reach.
- A release is on top of any right that its owner holds, and the owner needn't hold one. None of it returns to the river.
- A return flow arrives the same day, and doesn't pay the losses of the reaches that it goes around. Water that's saved that way goes to the oldest who can use it.
- No junior's ditch is opened for a senior's sake. A ditch only gets water that older rights can spare. Say 100 units lie above a dry reach, where an 1890 farm uses them up, and a 1900 ditch would carry 80% to an 1880 town below. The farm gets 100, and the town is told that the river has no more.
- A junior may draw whatever costs no senior a whole unit, even while a senior downstream is short. Finding that largest harmless permit comes before speed, and README.md gives any wait that it leaves.
- A cut has one reason, which is about the next unit. If several seniors would go without it, the oldest is named. If several take it upstream, the youngest whose shutdown would deliver it is named.
- "The river has no more" may stand where only a particular set of shutdowns would bring the unit.
- A basin may hold several rivers, each with its own outlet.

### Rights of one date
- The one that's listed first is the senior, unless the basin says `"same_date": "shared"`. The rest of these lines are about a basin that does.
- A right's share is its permit divided by its amount, at the headgate, compared exactly. Among rights of one date, anywhere in the basin, the next unit is owed to the one with the smallest share so far, and on a tie to the one listed first. A unit that's owed earlier is senior to one owed later.
- A right that can't have its next unit is passed over, and the others go on. A right of amount 0 takes no part.
- A right may skip a unit that rounding makes costly. It's passed over, and once its peers can go no farther it may draw whatever costs nobody a whole unit, so its share can end up the larger.
- Units may go out in strides, and needn't go strictly one at a time.
- Minimum flows and older rights come first. Younger rights get only what no right of the date can use. Releases aren't shared.
- A cut's reason is about one more unit, with the other rights of its date served their permits first. A reason that names a minimum flow or an older right comes before "shared with", even if it takes the shutdown of several older rights to bring the unit.
- "Shared with" names the right with the largest share whose shutdown alone would free the unit, and the first listed on a tie. A unit is freed if it arrives, and no minimum flow, older right or other peer goes short. If no single shutdown would, it names any that stands in the way.
- The rows keep their order. Where a reason picks the oldest or youngest among seniors of one date, the first listed counts as older.
- Time mustn't grow in step with the amounts. 200 rights on five dates, along 40 reaches that lose up to 3% each, take seconds at most. With every third returning 98% around two reaches of 1%, they take under 10 s, shared or not.

### Minimum draws
- A right that would get some water, but less than its minimum draw, is shut. It draws and returns nothing, and its row says what it would have had, and why no more. Exactly the minimum is enough.
- A right that would get nothing anyway isn't shut, and has an ordinary reason.
- Older rights are shut first. Among those that share a date, it's the one with the smallest part of its minimum draw, compared exactly, and the last listed on a tie. The water is handed out again after each.
- The water that a shut right leaves goes to the oldest who can use it, and no cut names a shut right.
- A shut right's row tells of the day on which it alone is opened, with the other shut rights still shut, and the ditches that are kept open today still open if they can be. So it may name a right that draws only on that day.
- A shut right is opened again if later shutdowns leave it enough, or nothing at all. That goes oldest first, and among peers the one that was nearest to its minimum. To end a circle, one that has been opened three times stays shut, unless rule 11 forbids it, and its row may then be out of date.
- What a right would get includes the water that juniors' ditches save for it.
- A right gives way to keep open a ditch that it lives on. If its own call would shut the ditch, and it would end up with less for that, it stops at the last unit that leaves the ditch its minimum. So does a minimum flow.
- Its row names whoever would go short with that ditch shut. If that would leave its own headgate dry, it has an ordinary reason.
- A ditch is kept open if, on the day with it shut, it could have its minimum at no cost to a minimum flow, an older right or a peer's earlier units. So a right that would lose nothing by the shutdown needn't give way, even if a senior or a minimum flow would have lived on the return, and a ditch whose minimum isn't there is shut.
- A minimum draw doesn't apply to a release.
- 200 rights with minimum draws, along 40 ordinary reaches, take seconds at most, shared or not. On one shared date, along reaches that lose nothing, they take under 10 s.
