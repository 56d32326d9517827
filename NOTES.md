# Notes

## Open questions
SPEC.md is a brief, so these were decided without the owner.
- **What if the date line is crossed in the middle of a day?** The files follow the clocks: the day
  ends there, and a short one begins under the new date. An order for midnight gives whole days.
- **May an order fall inside a sealed day, if it leaves the boundaries alone?** It's refused too,
  since it would make the ship's times in that file wrong.
- **What makes two entries the same?** Their time, id and text all match. So a sender can repeat an
  entry that wasn't acknowledged, and two different entries are never taken for one.

## Rules that must always hold
1. Every instant of the voyage belongs to exactly one day: there's no gap and no overlap.
2. Every entry that was acknowledged appears once, whatever crashes and however often it's sent.
3. A sealed day's file never changes. A late entry goes into a supplement that's linked to it.
4. A repeated date never overwrites its namesake.
5. A clock order that would move a sealed day's boundaries is refused.
6. After a crash the record is continuous: a half-closed day is finished, and each day of the
   downtime has a file that's marked as such.
