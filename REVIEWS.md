# Reviews

## 2027-01-09, at 02a9cb3
Tried on the built program: orders with no logger, with a kill or a failing call at each write, sync
and rename, after a kill in mid-sealing, and 30 at once; odd text, times and folder names; long lines
and 5,000 ties; `read` piped into `feed`; files that were cut, zeroed, restored or linked; a voyage of
20,000 days; and 2.4 million late entries. Jumps of the system's clock were tried in simulation.
Outside the gaps below, no acknowledged entry or order was lost, and no day had the wrong bounds.

### Bugs, worst first
The times are for a voyage begun with `begin +12:00 --from 2027-01-06T08:00:00+12:00`, on January 9.

1. **A withdrawn or corrected order can make a whole record "NOT sound".** With the logger running:

       shiplog v order 2027-01-12T02:00:00+12:00 +13:00
       shiplog v withdraw 2027-01-12T02:00:00+12:00      # or order another zone for that time
       touch v/open.log                                  # or write an identical copy over it
       shiplog v log Fog
       shiplog v verify

   It should say that the record is continuous, as it does when no order was withdrawn or replaced. No
   byte changed, and by NOTES.md only "lines that the logger didn't have" go to unreadable.log.
   Instead both of the logger's own lines go there as `DAMAGED`. `verify` exits with 1, and so does
   `read`, even for the sealed day 1, until someone edits that file.
2. **A sealed day records a crash that never happened.** In simulation, begin at 2030-03-01T08:00:00Z
   and run. At 12:09 set the system's clock a year ahead, send an entry (it gets `failed`, rightly),
   set the clock to 12:14, and let the day be sealed. The logger never stopped and the disk never
   failed, so a `down` line should give the cause that a smaller jump gets: "the logger was suspended,
   or the system's clock jumped". Instead the day's file says for good that it was down from 12:06:30
   until 12:14:00 from "a crash, a power cut or a failing disk".
3. **`begin` destroys a file called receipts.log.** `mkdir p; echo "bunkers USD 41,000" > p/receipts.log;
   shiplog p begin +12:00`. It should refuse, as it does beside an open.log, or keep the text. Instead it
   prints nothing and exits with 0, and the text is nowhere in the folder.
4. **A backlog that isn't in order of time takes minutes.** Give eight sealed days 250,000 late entries
   each, and then `feed` 200,000 more, at random times in those days. Sorted by time, that takes 1.3 s,
   so it should take seconds. Unsorted, it took 111 s. README.md says how many days are kept in memory,
   but not that a backlog has to be sorted.
5. **A folder whose name begins with `@` can be begun but not run.** After `shiplog @v begin +12:00`,
   `shiplog @v run` should start. It fails with "Limits: denied listening on ./@v/socket", and says to
   edit package.stet. Naming the folder as `./@v` gets round it.

### For the owner to decide
Each was seen. Most are deliberate or documented, but could hurt a user.
- **`read` doesn't show a missed order for any day after the open one,** though the ticket says that
  "`status` and `read` show the result at once". With day 1 open and the logger down, order a change for
  January 7: `read` has no `clocks` line, and `read --day 2` says that the record ends before that day.
  `status` lists the order, but not the later days' dates or lengths. So an officer can't see those
  days until `run` has sealed them.
- **A damaged order is passed over in the step that can't be undone.** Change a byte of a missed date
  line order in open.log. `status` leaves it out with no warning. `run` says that it moved a line, and
  seals the days without it. `verify` reports the line, but the order is refused when it's sent again.
- **An order in the day that `status` shows as open can be refused,** if the logger was killed just
  after it stored that day's file. This is the open question in NOTES.md.
- **An order that exits with 3 can still take effect.** Against a logger that's suspended (SIGSTOP),
  `order` waits two minutes and says "not all was acknowledged". The order stands once the logger goes
  on. That fits the table of replies, but the ticket has nothing change if a logger can't be reached.
- **An acknowledged entry can go while `verify` passes,** in each of the three ways in README.md: lines
  cut from open.log, zeros in its last entry after a kill, and a supplement restored together with
  receipts.log. In the second, an `order` with no logger is now enough to end `verify`'s report.
- **A clock that's ten days fast for a moment seals ten days for good.** Entries then go to supplements,
  and orders for those days are refused. README.md warns of it.
- **A voyage can't go on once open.log is lost with no copy.** `run` and `order` fail, `begin` says
  that a voyage has already begun, and `verify` lists none of the sealed days. README.md gives no way out.
- **days/ can't be moved away whole, or be a link to another disk.** `run`, `order` and `verify` then
  fail with a clear message. NOTES.md only promises that single days' files may be moved.
