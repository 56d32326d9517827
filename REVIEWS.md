# Reviews

## 2027-01-09, at 02a9cb3
Tried on the built program: orders with no logger, with a kill or a failing call at each write, sync
and rename, after a kill in mid-sealing, and 30 at once; odd text, times and folder names; long lines
and 5,000 ties; `read` piped into `feed`; files that were cut, zeroed, restored or linked; a voyage of
20,000 days; and 2.4 million late entries. Jumps of the system's clock were tried in simulation.
Outside the gaps below, no acknowledged entry or order was lost, and no day had the wrong bounds.

### Bugs, worst first
The times are for a voyage begun with `begin +12:00 --from 2027-01-06T08:00:00+12:00`, on January 9.

1. **A withdrawn or corrected order can make a whole record "NOT sound".** With the logger running:

       shiplog v order 2027-01-12T02:00:00+12:00 +13:00
       shiplog v withdraw 2027-01-12T02:00:00+12:00      # or order another zone for that time
       touch v/open.log                                  # or write an identical copy over it
       shiplog v log Fog
       shiplog v verify

   It should say that the record is continuous, as it does when no order was withdrawn or replaced. No
   byte changed, and by NOTES.md only "lines that the logger didn't have" go to unreadable.log.
   Instead both of the logger's own lines go there as `DAMAGED`. `verify` exits with 1, and so does
   `read`, even for the sealed day 1, until someone edits that file.
2. **A sealed day records a crash that never happened.** In simulation, begin at 2030-03-01T08:00:00Z
   and run. At 12:09 set the system's clock a year ahead, send an entry (it gets `failed`, rightly),
   set the clock to 12:14, and let the day be sealed. The logger never stopped and the disk never
   failed, so a `down` line should give the cause that a smaller jump gets: "the logger was suspended,
   or the system's clock jumped". Instead the day's file says for good that it was down from 12:06:30
   until 12:14:00 from "a crash, a power cut or a failing disk".
3. **`begin` destroys a file called receipts.log.** `mkdir p; echo "bunkers USD 41,000" > p/receipts.log;
   shiplog p begin +12:00`. It should refuse, as it does beside an open.log, or keep the text. Instead it
   prints nothing and exits with 0, and the text is nowhere in the folder.
4. **A backlog that isn't in order of time takes minutes.** Give eight sealed days 250,000 late entries
   each, and then `feed` 200,000 more, at random times in those days. Sorted by time, that takes 1.3 s,
   so it should take seconds. Unsorted, it took 111 s. README.md says how many days are kept in memory,
   but not that a backlog has to be sorted.
5. **A folder whose name begins with `@` can be begun but not run.** After `shiplog @v begin +12:00`,
   `shiplog @v run` should start. It fails with "Limits: denied listening on ./@v/socket", and says to
   edit package.stet. Naming the folder as `./@v` gets round it.

### For the owner to decide
Each was seen. Most are deliberate or documented, but could hurt a user.
- **`read` doesn't show a missed order for any day after the open one,** though the ticket says that
  "`status` and `read` show the result at once". With day 1 open and the logger down, order a change for
  January 7: `read` has no `clocks` line, and `read --day 2` says that the record ends before that day.
  `status` lists the order, but not the later days' dates or lengths. So an officer can't see those
  days until `run` has sealed them.
- **A damaged order is passed over in the step that can't be undone.** Change a byte of a missed date
  line order in open.log. `status` leaves it out with no warning. `run` says that it moved a line, and
  seals the days without it. `verify` reports the line, but the order is refused when it's sent again.
- **An order in the day that `status` shows as open can be refused,** if the logger was killed just
  after it stored that day's file. This is the open question in NOTES.md.
- **An order that exits with 3 can still take effect.** Against a logger that's suspended (SIGSTOP),
  `order` waits two minutes and says "not all was acknowledged". The order stands once the logger goes
  on. That fits the table of replies, but the ticket has nothing change if a logger can't be reached.
- **An acknowledged entry can go while `verify` passes,** in each of the three ways in README.md: lines
  cut from open.log, zeros in its last entry after a kill, and a supplement restored together with
  receipts.log. In the second, an `order` with no logger is now enough to end `verify`'s report.
- **A clock that's ten days fast for a moment seals ten days for good.** Entries then go to supplements,
  and orders for those days are refused. README.md warns of it.
- **A voyage can't go on once open.log is lost with no copy.** `run` and `order` fail, `begin` says
  that a voyage has already begun, and `verify` lists none of the sealed days. README.md gives no way out.
- **days/ can't be moved away whole, or be a link to another disk.** `run`, `order` and `verify` then
  fail with a clear message. NOTES.md only promises that single days' files may be moved.

## 2027-01-09, a second review, at 2a94785
The code is the same as in the review above, so its findings stand, and aren't repeated here.

Tried on the built program: files of one voyage put into another; read-only and unreadable files, and
stray names in days/; folders written by builds of three earlier commits; `--grace` and `--max-gap`
together; a terminal that hangs up, closed standard streams, a long path and a low limit on open files;
2 million bad lines and lines of 5 MB; a day of 2.3 GB; a year's backlog; and 20,000 standing orders.
In 3,000 rounds of random damage to one to three files, 22 extracts each were compared with the
undamaged ones. A sound extract differed only where open.log or receipts.log was cut, zeroed or lost a
line, as README.md warns, or where a line of open.log was given twice. No day had the wrong bounds.

### Bugs, worst first
Each voyage was begun with `begin +12:00 --from 2027-01-06T08:00:00+12:00`, on January 9, and its logger
is running unless it says otherwise. `deck` and `engine` are two such voyages. Their files have the
same names, as any two logs that are begun together do, so the wrong backup is easily put back.

1. **While another voyage's file stands in for a day, entries are acknowledged and then not in the record.**

       mv deck/days/0002_2027-01-07.log good; cp engine/days/0002_2027-01-07.log deck/days/
       shiplog deck log --at 2027-01-07T11:00:00+12:00 --id d2 "Man overboard drill"
       mv -f good deck/days/0002_2027-01-07.log

   The entry shouldn't get `ok`. By NOTES.md a day whose file was edited or moved away "takes no late
   entries until it's put back", and `verify` can tell at that point that it's the wrong file. Instead
   it gets `ok late`. With the right file back, `read --day 2` leaves the entry out, and the record is
   NOT sound. That entry and any other for the day now get `failed`, as the supplement "isn't linked",
   and `accept-loss` says `ok already` and mends nothing.

   It's silent if engine's day has the same entry, as when one instrument feeds both logs. The reply is
   then `ok already`. With the right file back, the entry is nowhere in deck, `verify` says that the
   record is continuous, and `read` that the extract is sound. That breaks rules 2 and 9.
2. **After the wrong supplement was put back, the right one is said to lack entries for good.** Give each
   voyage a different late entry for day 1, and stop both loggers. Keep a copy of deck's supplement, put
   engine's in its place, and start and stop deck's logger. Then put the copy back. `verify` should
   pass: README.md says that the report ends when you "put the file back with nothing missing". Instead
   it says "it lacks 1 of the entries that were filed in it", though that entry was never filed in deck.
   After `accept-loss`, day 1's extract says `LOST late entries 1`, though nothing was lost.
3. **A read-only supplement fails other days' entries, and a crash that never happened is sealed.** Run
   the logger so that file modes bind it, which they don't for root. Log a late entry for day 1, and
   `chmod a-w v/days/*`. Then `feed` three lines at once: for today, for day 1 and for day 2. Only day 1's
   should fail, since "other days aren't held up", and that's what happens if the lines are sent again.
   The first time, all three get `failed`, and today's sealed file has a `down` line of 2 ms for "a
   crash, a power cut or a failing disk". 300 idle connections under `ulimit -n 256` also fail every
   entry while they last, and give a `down` line with that cause.
4. **`run --grace 24h --max-gap 0` stops taking entries, though the clock is right.** Both values are
   allowed. Start it on a voyage whose open day ended just under 24 hours ago. When the grace is over it
   should seal the day, as there was no gap at all. Instead it seals nothing, and answers entries with
   "failed the system's clock says …, which is 1 days after the open day". That keeps to the letter of
   NOTES.md, but the logger should either work or refuse those options at the start.
5. **A running logger misses a change that keeps a file's size and time,** as a failing disk's would. Log
   `Fog`, change it to `Fig` in place in open.log, and put the file's modification time back. By NOTES.md
   the file is written anew from memory "before the next `ok`", and README.md has it at risk only while
   the logger is down or can't write. Instead the next entry gets `ok`, and after a clean stop and start
   `Fog` is gone from the record. `verify` does report the line. Do the same to a supplement that has just
   had an entry, and sending that entry again gets `ok already`, while `verify` goes on saying it's lacking.
6. **An order in a sealed day gets `failed` if that day's file was edited.** Change a byte in day 2's
   summary, and `order 2027-01-07T02:00:00+12:00 +11:00`. By NOTES.md "any order inside a sealed day is
   refused", with exit code 1, as `withdraw` for that time is. Instead it exits with 3, which tells the
   officer that the order may stand and is to be sent again.

### For the owner to decide
Each was seen.
- **One wrong sign in an order can seal the day before it can be corrected.** In +12:00, order -11:00
  for two minutes ago, meaning +11:00. It's taken as the date line, and the grace counts from the day's
  new end, so the day is sealed at once. `withdraw` and the right order are both refused. README.md
  itself warns that a navigator's zone description has the opposite sign.
- **A withdrawal for the wrong time looks like a success.** After `order 2027-01-07T02:00:00+12:00 +13:00`,
  `withdraw 2027-01-07T02:00:00+13:00` prints `ok already` and exits with 0, and the order stands. It's
  in NOTES.md, but it's also the reply to a withdrawal that worked and was sent twice.
- **`status` says `NOT RUNNING` of a logger that's running,** if the reader may not write to the socket,
  or the socket was deleted. README.md has an officer look at that line before entering a missed order.
- **One day's file that can't be opened stops `verify`.** It names the file and exits with 1, but lists no
  day and checks no later one. `read` reports the same file as a `PROBLEM`, and goes on.
- **A stray file in days/ can keep the logger from starting.** With an empty 20270109_2027-01-09.log there,
  `run` says that open.log is older than that file, which points at the wrong one of the two.
