# Notes

## Rules that must always hold
1. Every instant of the voyage belongs to exactly one day: there's no gap and no overlap.
2. Every entry that was acknowledged appears once, whatever crashes and however often it's sent.
3. A sealed day's file never changes. A late entry goes into a supplement that's linked to it.
4. A repeated date never overwrites its namesake.
5. A clock order that would move a sealed day's boundaries is refused.
6. After a crash the record is continuous: a half-closed day is finished, and each day of the
   downtime has a file that's marked as such.
7. `verify` never calls the record continuous while an acknowledged late entry is missing, unless a
   person has accepted that loss. No crash, power cut, failing write or feed causes that report.
8. A folder that an earlier version wrote still opens and verifies, even if it was left half closed,
   and its sealed days don't change.
9. A sound extract has, exactly once, every entry for its time that was acknowledged before it began,
   and none for another time: during a feed, during a sealing and after a crash. The only exceptions
   are accepted losses, and the limits that README.md gives for `verify` and for the wrong backup.
10. Once a day is over, sealing it changes nothing in its extract but `open` to `sealed`.
11. `read` changes nothing, and never passes over damage to a day that's asked for, or that might be.
12. An order or a withdrawal that was answered `ok` outlasts a crash or a power cut, with or without a
    logger.
13. Orders that are given while the logger is down give the days the same bounds and dates as if a
    running logger had taken them in good time.
14. Once the right days and supplements are back, every entry that was acknowledged while the wrong
    ones stood in is in the record once, and no loss is reported that didn't happen. The only
    exception is where the folder can't show whose a file is, as README.md says.
15. `begin` never destroys what someone else wrote.
16. A wrong clock is never recorded as a crash. One that the logger didn't believe never hides later
    downtime. One that was believed and then put back can, as README.md says.

## Other rules
- `begin` changes nothing and exits with 1 beside an open.log, a day's file or someone else's
  receipts.log, even an empty one. It keeps a receipts.log that has just the program's first line,
  as a `begin` that was cut short leaves it. Other files are allowed.
- A day ends when the clocks show a later date, or are put back by over 12 hours. Clocks that are
  retarded across midnight lengthen the open day, and don't bring yesterday back.
- A date line that's crossed in the middle of a day ends the day there, and a short one begins under
  the new date. An order for midnight gives whole days.
- Earlier days count toward `REPEATED DATE` even if their files have been moved away. In a folder from
  before that mark named a day, they're found from the files' names at the first run, and a half-closed
  day whose file was already stored stays as it is.
- Any order inside a sealed day is refused, even one that would leave its boundaries alone.
- A half-closed day whose file is already in days/ counts as sealed, though `status` still shows it as
  open. An order or a withdrawal inside it is refused, and moves open.log on to the next day.
- An order or a withdrawal that's taken without the logger is no sign of life. The outage keeps its
  start and its cause, and its days their `DOWNTIME` marks. Its line in open.log says `offline`, and
  earlier versions can't open the folder until a day has been sealed since.
- One that's answered a plain `ok` calls off the sealing of a half-closed day that has no file in
  days/. The next run seals that day afresh, once it's due.
- Without the logger, `order` and `withdraw` tidy the folder as a starting logger does: they set torn
  and damaged lines aside, and count as the first run in an old folder. If the disk fails, or open.log
  is gone or can't be used, they answer `failed`. A logger that starts while one of them is at work
  exits with 1, as it would beside another logger.
- An order for exactly midnight takes effect first, so a retard then lengthens the day that's ending.
- An order may be given after the fact while its day is open, and a new one for the same instant
  replaces the old. Withdrawing an order that isn't there answers `ok already`.
- Zones run from -14:00 to +14:00. Times are RFC 3339, to the microsecond, from 1970 to 9998.
  Further digits are dropped, so they don't tell two entries apart. A leap second's :60 is refused.
- A day is sealed a minute after it ends, or after `run --grace DURATION`, which is at most 24 hours.
- Entries are the same when their time, id and text match.
- An entry is refused if it's from before the voyage, or over an hour ahead of the system's clock.
- An entry's text is one line of UTF-8, with no control character but tab. A line on the socket has
  at most 65,536 bytes. A last line with no newline isn't logged, since it may have been cut short.
- The logger serves 512 connections at once, and more have to wait. It cuts off one that leaves its
  replies unread. Anyone who may write to the socket may give orders and accept losses, so set the
  umask or the folder's mode to suit.
- The logger leaves a sign of life every ten minutes, and an outage runs from the last one. An hour
  with none, as when the machine sleeps or its clock jumps, is an outage too. So is the time between
  `begin --from TIME` and the first run. A shorter sleep isn't recorded, even if it spans a day that
  the date line cut to under an hour.
- If the system's clock goes back, the latest sign of life still counts, so time that the logger has
  lived through is never made into an outage. A restart is recorded once the clock has passed that
  sign again, and runs from it.
- A day is marked `DOWNTIME` only if one outage spans it. It's empty, unless entries for it came
  before it was sealed: within the grace, or stamped ahead of time.
- If the system's clock is more than `--max-gap` whole days past the open day's end, the logger seals
  nothing and takes nothing until the clock is right, or it's run with a larger `--max-gap DAYS`.
  That's 14 unless it's given, also on the first run after `begin --from`. A smaller jump is believed.
- Time in which a running logger doesn't believe the clock is an outage, however short. So is time in
  which the clock is outside 1970 to 9998. It runs from the last sign of life, and its cause is the
  clock's jump, unless the logger is stopped or killed meanwhile. That stop is no sign of life.
- While the disk is full or failing, a running logger answers `failed` and keeps trying. At startup it
  exits instead, as it does if open.log is older than the sealed days. It ignores SIGHUP.
- `status` has the logger write nothing to test the disk, so it tells of a full one only once a write
  has failed: at the next entry, or the next sign of life. It prints nothing and exits with 1 if it
  can't read open.log, or if the clock is outside 1970 to 9998.
- If open.log is deleted, changed or replaced while the logger runs, it's written anew from memory
  within a minute, and before the next `ok`. Lines that fail their checksums, or that the logger
  didn't have, go to unreadable.log. So stop the logger before you put a copy of open.log back. The
  logger's own lines are never set aside, even for an order that was since withdrawn or replaced.
- `verify` needn't notice lines that open.log lost while the logger was down, or zeros near its end.
- A day whose file was edited or moved away takes no late entries until it's put back, and `verify`
  reports it. Other days aren't held up.
- While a wrong backup holds days up, an order in their time is refused even if their files have it,
  and an entry from before the voyage gets `failed`. A running logger remembers the links that it has
  followed, so it may go on taking entries for an earlier day that it knows to be its own.
- A supplement that was deleted, cut or replaced by an older copy still takes new entries. One whose
  first line was changed takes none until it's put back or removed.
- An entry that the logger finds in a supplement is protected as if it had been acknowledged. It looks
  at each start, and when the day next gets an entry. So an old folder's supplements are protected
  from the first run, or, if one can't be read then, from when it next can. What one had lost before
  that isn't known.
- That's only for a supplement that quotes this voyage's day, by the day's own file or the next day's.
  Any other is left as it is, with no receipts and no lines set aside. So is one whose day is held up
  by a wrong backup, or is missing along with the next day, until those files are back.
- Accepting a loss covers just what that supplement lacks at the time. An entry that comes back, or
  is sent again, is protected again once the logger has seen it.
- If receipts.log is changed while the logger runs, it's mended from memory within a minute, and
  before the next `ok`. A copy that's put back keeps the receipts that the logger didn't have.
- Neither `verify` nor `read` need notice a supplement and its receipts going back together.
- `read` shows no downtime that isn't recorded yet. So a day that ended while the logger was down gains
  its `down` line at the restart, which doesn't count as the sealing's doing under rule 10.
- `read` passes a zeroed line of open.log if the open day is over and the line is too short to have
  been more than `closing`. `verify` reports it until it's set aside.
- `read` shows a half-closed day as `open`, from open.log, even if its file has been stored.
- A day's marks and its `LOST` line are printed whatever part of the day is asked for.
- A damaged line of open.log spoils the extracts that could reach the open day or a later one. Once
  it's in unreadable.log it spoils every one, and so does an open.log that can't be used at all, or
  any damage to receipts.log. A supplement's line spoils only its day, wherever it is.
- If open.log is older than the sealed days, `read` prints their files and not what open.log has.
- If two days are each whole but don't link up, both are spoiled. The earlier one counts as changed.
  Every day before it is spoiled too, and has nothing printed, not even its late entries.
- A day whose file is changed or gone still has its late entries printed, if the next day vouches for
  their supplement. Without any, it has no `day` line.
- A missing day is named as the next day quotes it, or else by its number, as in `0002_*.log`.
- Damage that spoils a request is reported even if no day that can be read meets it.
