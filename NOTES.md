# Notes

## Open questions
- **Is a group "left with no grounds" in a month when it doesn't fish anyway?** We say no. It's
  named only for the months in which it has grounds and the proposal closes all of them.
- **Does a seasonal or single-gear closure "protect" habitat?** We show both readings: habitat under
  any closure at all, and the part of that which is closed all year to all gear.
- **Which landmarks can be seen from where?** The map doesn't say. Every landmark on it is taken to
  be visible from any boat, so list only those that are.

## Rules that must always hold
1. Where closures overlap, no reef or seagrass is counted twice.
2. Where closures overlap, no lost catch is counted twice.
3. A group is affected where the place, the month and the gear all match, and nowhere else.
4. A group that's left with no grounds in some month is always named, with the months.
5. The words that are read aloud describe the same water, months and gear that the bars count.
6. The meeting's proposals are never lost or changed without the facilitator being told.
