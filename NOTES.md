# Notes

## Rules that must always hold
1. Water balances exactly at every junction, in whole units.
2. Nobody is permitted more than their right, or water that isn't there.
3. No right or minimum flow goes short for the sake of a junior, or of a right that shares its date and has a larger share. The exceptions are rounding, and water that only opening another junior's ditch would bring. A right that's shut has no call on the water that it can't use, and one that gives way to keep a ditch open does so for its own sake.
4. Nobody is cut for a senior, or for a right that shares their date, who couldn't receive any of that water.
5. Every cut names the senior right or minimum flow behind it, or another right that shares its date, or else says that the river has no more to give.
6. Released storage reaches its owner, less the stated losses, whatever anyone else draws. It isn't shared, and no minimum draw applies to it.
7. Every permit is either 0 or at least the right's minimum draw.
8. No right is shut that could draw its minimum with every other permit unchanged, and no minimum flow made shorter.
9. Leaving the shut rights out of the basin changes nobody else's permit. Where no answer is found that keeps both, rule 8 wins.
10. A shut right's figure is what it would get today if it alone were opened, as README.md explains it. This rule and rule 9 apply to a basin of any size, whatever the wait.

## Other rules that a user would notice

### The river
- A basin may hold several rivers, each with its own outlet. Channels don't split, and a loss is a percentage of what enters the reach.
- A minimum flow is measured below its junction's headgates, and stored water in passing doesn't count toward it. One that the river can't meet is reported as short. Where two compete, the one upstream comes first.
- A release is on top of any right that its owner holds, and the owner needn't hold one. None of it returns to the river.
- A return flow arrives the same day, and doesn't pay the losses of the reaches that it goes around. Water that's saved that way goes to the oldest who can use it, and counts toward that right's minimum draw.
- A junior may draw whatever costs no senior a whole unit, even while a senior downstream is short.

### Rights that share a date
- They share wherever they are in the basin. Shares are measured at the headgate and compared exactly, and a right of amount 0 takes no part.
- Younger rights get only what no right of the date can use.
- A right that's passed over because rounding makes its next unit costly may draw whatever costs nobody a whole unit, once its peers can go no farther.
- A reason names a minimum flow or an older right before a peer, even if it takes the shutdown of several older rights to bring the unit.
- For "shared with", a shutdown frees the unit if the unit arrives, and no minimum flow, older right or other peer goes short.
- Where a reason picks among rights of one date, the first listed counts as the older, and wins a tie for the largest share.

### Minimum draws
- Parts of minimum draws are compared exactly.
- No cut names a shut right.
- A shut right is opened again if later shutdowns leave it enough, or nothing at all. That goes oldest first, and among peers the one that was nearest to its minimum.
- A ditch is kept open if, on the day with it shut, it could have its minimum at no cost to a minimum flow, an older right or a peer's earlier units. So a right that would lose nothing by the shutdown needn't give way, even if it stands between the ditch and a senior or a minimum flow that would have lived on the return.
- A minimum flow gives way as a right does.
- A right that gives way has an ordinary reason if the ditch's shutdown would leave its own headgate dry.

### Time
- Time mustn't grow in step with the amounts.
- 200 rights along 40 reaches that lose up to 3% each take seconds at most, whether or not they share on five dates or have minimum draws. They take under 10 s if every third returns 98% around two reaches of 1%, or if they have minimum draws and share one date along reaches that lose nothing.
