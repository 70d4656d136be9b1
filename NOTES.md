# Notes

## Open questions about the spec
- **Should a senior be able to have a junior's ditch opened, for the sake of its return flow?** For now it can't, and this can decide large amounts. Say 100 units lie above a dry reach, where an 1890 farm uses them up, and a 1900 ditch would carry 80% to an 1880 town below. The farm gets 100, and the town is told that the river has no more. If the farm were cut, the town would get 80. On one in ten random losing rivers of 30 rights, striking out one junior gives some senior over 1% of the largest right. It also means that several answers can meet the rules below, and the order of the search picks one. Saying yes would leave one answer, apart from rounding, but would more often shut an older right while a younger ditch beside it draws.
- **May a junior keep drawing while the senior's loss is hidden by rounding?** For now it gets the largest permit that costs no senior a whole unit. Where its return almost equals what the river would deliver, that can be millions of units and take minutes to find (README.md, Limits). Giving up sooner would be quick, but could cut it for a senior who gains nothing.
- **How do rights of the same date share?** For now, the one that's listed first is the senior. Some districts share pro rata.
- **Can a right be older than a minimum flow?** The spec calls minimum flows "required" and gives them no date, so for now they come before every right.
- **Does stored water in passing count toward a minimum flow?** For now it doesn't, since that would let other users divert more on the strength of the owner's water.
- **Can a channel split, or a reach lose a fixed amount?** For now branches only join, and a loss is a percentage of what enters the reach.
- **Should a cut name a senior if only a particular set of shutdowns would bring the unit?** For now it tries each shutdown alone and then all of them, youngest first, and otherwise says that the river has no more (README.md, Limits).

## Rules that must always hold
1. Water balances exactly at every junction, in whole units.
2. Nobody is permitted more than their right, or water that isn't there.
3. No right or minimum flow goes short for the sake of a junior, except by rounding, or where only opening another junior's ditch would bring it the water.
4. Nobody is cut for a senior who couldn't receive any of that water.
5. Every cut names the senior right or minimum flow behind it, or else says that the river has no more to give.
6. Released storage reaches its owner, less the stated losses, whatever anyone else draws.

## Other rules that a user would notice
- A minimum flow is measured below its junction's headgates. One that the river can't meet is reported as short, and isn't an error.
- Where two minimum flows compete, the one upstream comes first.
- A release is on top of any right that its owner holds, and the owner needn't hold one. None of it returns to the river.
- A return flow arrives the same day, and doesn't pay the losses of the reaches that it goes around. Water that's saved that way goes to the oldest who can use it.
- A senior can have juniors cut, but can't have one's ditch opened for the sake of its return flow. A ditch only gets water that older rights can spare.
- A junior may take a unit that rounding would otherwise lose, even while a senior downstream is short.
- A cut has one reason, which is about the next unit. If several seniors would go without it, the oldest is named. If several take it upstream, the youngest whose shutdown would deliver it is named.
- A basin may hold several rivers, each with its own outlet.
