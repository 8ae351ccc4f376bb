# Notes

## Open questions
- **What does "break" mean in SPEC.md?** It's taken to mean starving tasks with a workload of one's
  own, or editing the source. No option makes the queue itself faulty, as that would break the rules
  below.
- **Which end is urgent?** 255 is taken as the most urgent and 0 as the least, since the search is
  for the highest set bit.

## Rules that must always hold
1. A pick gives a task of the most urgent priority that has one waiting at that moment.
2. Tasks of one priority come out in the order in which they were posted.
3. A priority's bit is set exactly when its list isn't empty, and a group's summary bit is set
   exactly when one of its priorities' bits is.
4. The search through the two levels finds the same priority as a scan of all 256 from the top.
5. No task is lost, and none runs on two cores at once, however the cores' steps interleave.
6. Every task that waited longer than the limit is reported, even if no core ever picked it.
