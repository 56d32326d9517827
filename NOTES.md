# Notes

## Rules that must always hold
1. Every instant of the voyage belongs to exactly one day: there's no gap and no overlap.
2. Every entry that was acknowledged appears once, whatever crashes and however often it's sent.
3. A sealed day's file never changes. A late entry goes into a supplement that's linked to it.
4. A repeated date never overwrites its namesake.
5. A clock order that would move a sealed day's boundaries is refused.
6. After a crash the record is continuous: a half-closed day is finished, and each day of the
   downtime has a file that's marked as such.
7. `verify` never calls the record continuous while an acknowledged late entry is missing, unless a
   person has accepted that loss. No crash, power cut, failing write or feed causes that report.
8. A folder that an earlier version wrote still opens and verifies, even if it was left half closed,
   and its sealed days don't change.
9. A sound extract has, exactly once, every entry for its time that was acknowledged before it began,
   and none for another time: during a feed, during a sealing and after a crash. The only exceptions
   are accepted losses, and the losses and wrong backups that README.md gives among its limits.
10. Once a day is over, sealing it changes nothing in its extract but `open` to `sealed`.
11. `read` changes nothing, and never passes over damage to a day that's asked for, or that might be.
12. An order or a withdrawal that was answered `ok` outlasts a crash or a power cut, with or without a
    logger.
13. Orders that are given while the logger is down give the days the same bounds and dates as if a
    running logger had taken them in good time.
14. Once the right days and supplements are back, every entry that was acknowledged while the wrong
    ones stood in is in the record once, and no loss is reported that didn't happen. The only
    exception is where the folder can't show whose a file is, as README.md says.
15. `begin` never destroys what someone else wrote.
16. A wrong clock is never recorded as a crash. One that the logger didn't believe never hides later
    downtime. One that was believed and then put back can, as README.md says.

## Other rules
These are the ones that neither SPEC.md nor README.md gives.

### Beginning
- `begin` changes nothing and exits with 1 beside an open.log, a day's file or someone else's
  receipts.log, even an empty one. It keeps a receipts.log that has just the program's first line,
  as a `begin` that was cut short leaves it. Other files are allowed.

### Days and orders
- Zones run from -14:00 to +14:00. Times are RFC 3339, to the microsecond, from 1970 to 9998.
  Further digits are dropped, so they don't tell two entries apart. A leap second's :60 is refused.
- A day is sealed a minute after it ends, or after `run --grace DURATION`, which is at most 24 hours.
- Clocks that are retarded across midnight lengthen the open day, and don't bring yesterday back. So
  does a retard for exactly midnight, since an order takes effect before the day ends.
- A date line that's crossed in the middle of a day begins a short one under the new date. An order
  for midnight gives whole days.
- Earlier days count toward `REPEATED DATE` even if their files have been moved away. In a folder from
  before that mark named a day, they're found from the files' names at the first run, and a half-closed
  day whose file was already stored stays as it is.
- A new order for the same instant replaces the old.
- An order inside a sealed day is refused even if it would leave the day's boundaries alone.

### Working offline
- An offline order or withdrawal is no sign of life. Its line in open.log says `offline`, and earlier
  versions can't open the folder until a day has been sealed since.
- `status` and `read` show a half-closed day as open, from open.log, even if its file has been stored.
  If it has, an offline order or withdrawal moves open.log on to the next day, even when it's refused.
  If not, one that's answered a plain `ok` calls off the sealing, and the next run seals the day
  afresh once it's due. An offline `accept-loss` finishes the sealing either way.
- An offline command tidies the folder as a starting logger does: it sets torn and damaged lines aside,
  and counts as the first run in an old folder. A logger that starts meanwhile exits with 1.
- If the disk fails, or open.log is gone or can't be used, `order` and `withdraw` answer `failed`.
  `accept-loss` exits with 1 then, and also if the folder is in use.

### Entries and the socket
- An entry from before the voyage is refused.
- An entry's text is one line of UTF-8, with no control character but tab. A line on the socket has
  at most 65,536 bytes. A last line with no newline isn't logged, since it may have been cut short.
- The logger cuts off a connection that leaves its replies unread. Anyone who may write to the socket
  may give orders and accept losses, so set the umask or the folder's mode to suit.

### Downtime and trouble
- The logger leaves a sign of life every ten minutes. The time between `begin --from TIME` and the
  first run is an outage. A sleep of under an hour isn't, even if it spans a day that the date line
  cut shorter than that.
- If the system's clock goes back, a restart is recorded once the clock has passed the latest sign of
  life again, and runs from it. So time that the logger has lived through never becomes an outage.
- Time in which a running logger doesn't believe the clock is an outage, however short, and a stop in
  that time is no sign of life. A clock that's outside 1970 to 9998 is never believed.
- A `DOWNTIME` day is empty, unless entries for it came before it was sealed: within the grace, or
  stamped ahead of time.
- While the disk is full or failing, a running logger answers `failed` and keeps trying. At startup it
  exits instead. It ignores SIGHUP.
- `status` prints nothing and exits with 1 if it can't read open.log, or if the clock is outside 1970
  to 9998.

### Files that someone has changed
- If open.log or receipts.log is deleted, changed or replaced while the logger runs, it's written anew
  from memory within a minute, and before the next `ok`. The logger tells by the file's size and time,
  so it misses an edit that keeps both.
- The lines of open.log that a running logger didn't have are set aside, so stop it before you put a
  copy back. Its own lines never are, even for an order that was since withdrawn or replaced. A copy
  of receipts.log that's put back keeps the receipts that the logger didn't have.
- A day whose file was edited or moved away takes no late entries until it's put back. Nor does one
  whose supplement's first line was changed, until that's put back or removed. Other days aren't held
  up.
- While a wrong backup holds days up, an order in their time is refused even if their files have it,
  and an entry from before the voyage gets `failed`. A running logger remembers the links that it has
  followed, so it may go on taking entries for an earlier day that it knows to be its own.
- An entry that the logger finds in a supplement is protected as if it had been acknowledged, even if
  its loss had been accepted. The logger looks at each start, and when the day next gets an entry.
  What a supplement had lost before it was first read isn't known.
- That's only for a supplement that quotes this voyage's day, by the day's own file or the next day's.
  Any other is left as it is, with no receipts and no lines set aside. So is one whose day is held up
  by a wrong backup, or is missing along with the next day, until those files are back.

### Extracts
- `read` shows no downtime that isn't recorded yet. So a day that ended while the logger was down gains
  its `down` line at the restart, which doesn't count as the sealing's doing under rule 10.
- A day's marks and its `LOST` line are printed whatever part of the day is asked for.
- Damage that spoils a request is reported even if no day that can be read meets it.
- A damaged line of open.log spoils the extracts that could reach the open day or a later one. Once
  it's in unreadable.log it spoils every one, and so does an open.log that can't be used at all. A
  supplement's line spoils only its day, wherever it is.
- `read` passes a zeroed line of open.log if the open day is over and the line is too short to have
  been more than `closing`. `verify` reports it until it's set aside.
- If open.log is older than the sealed days, `read` prints their files and not what open.log has.
- If two days are each whole but don't link up, both are spoiled, and the earlier one counts as changed.
  The days before that have nothing printed, not even their late entries.
- A day whose file is changed or gone still has its late entries printed, if the next day vouches for
  their supplement. Without any, it has no `day` line. A missing day is named as the next day quotes
  it, or else by its number, as in `0002_*.log`.
