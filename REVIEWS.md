# Reviews

## 2027-01-07, a second look

I found no new bug. The code is as it was for the review below, so its two bugs are still open. I
didn't repeat its comparison with a model, or its runs with a full memory.

### For the owner to decide

- **A full disk also leaves accepted curves queued,** though README.md warns only of memory. With each
  file capped at 12 MiB to stand in for one, 8,731 curves on a 200-year record got 202, another 269
  got 507, and 7,444 were still `queued` 15 s later. Once I lifted the cap, all of them
  finished in 31 s, with no restart.
- **/healthz gives 200 while nothing can be saved.** It did under that cap, and after data/ was removed
  or replaced, when every curve got 503. So a monitor that watches it wouldn't notice.
- **A read that began just before a change of password can see what's stored just after.** Send
  `GET U/reservoirs` with `Content-Length: 2`, and hold back the last byte. Change the password from
  another sign-in, store a reservoir, and send the byte. The reply lists the new reservoir. That worked
  for a request held 2.3 s, but those held from 3 s to 9 minutes got 503, and held writes got 401. A
  logout is the same. It's an exception to NOTES.md's rule 10, but too brief for me to call a bug.
- **Two time limits aren't in README.md or NOTES.md.** A token ends 30 days after its login, and an
  `Idempotency-Key` is kept for a day, so a later repeat would store a second copy. These are the
  library's defaults, which I read and didn't wait for.

### Tried, and found right

- Both earlier releases, built from history. Each was killed with about 1,550 replays queued, and this
  one finished them. Going back, the one before minimums refused data with a minimum of 7, and the one
  before tables refused once a new reservoir was stored. Coming forward again, nothing was lost.
- data/ or its log removed or replaced while in use (writes got 503), and data/ reached through a link.
  With the whole folder gone, a restart begins empty, and logs a warning.
- 14 kills amid 9,128 uploads and deletions of the largest record, enough for the log to be rewritten.
  No accepted curve was lost, no result changed, and no deleted reservoir came back. A `cp -a` taken
  while it ran opened each time, with every curve that was accepted before it.
- One planner's single run, while another utility had 200 downloads, 600 HEADs, 50 large uploads, 64
  copies or 100 rankings going at once, or a stranger had 200 wrong logins. It took at most 0.8 s. It
  took 0.02 s beside 400 stalled downloads or 700 stalled uploads at 512M, and on one core beside a
  copy of 4,990 curves.
- 50 odd account names, such as `..`, `a/b`, `%41`, `a?b` and `İx`. Each was refused at sign-up, or
  could log in, be added and be removed.
- Two admins demoting and removing each other at once, 150 times. One admin was always left.
- One `Idempotency-Key` from two people, with another body, and after a new login or password. A
  stranger's 2,000 refused writes under keys added nothing to the log.
- Records that start in 0000, 1582 and 9998, a turbine capacity of 0, a pool with no room between dead
  pool and top, odd `from` and `limit`, and HEAD and Range on a trace.

## 2027-01-07, after the minimum release

Both bugs need a server whose memory is nearly full. I found no wrong number and no lost data.

### Bugs

NOTES.md's rule 6 says that a curve that was accepted gets its result, and README.md said only that
a full server takes nothing more. So in both cases, each curve that got 202 should become `done`. One
that the server has no room to finish should be refused.

Below, a lake is README.md's Pine Lake with a longer record from 1801-01-01, and a curve has one
target for all 365 days.

**1. A sweep is accepted, and then stops partway for lack of room for its results.**

- Input: start with `STET_MEMORY=256M`. Twelve people each found a utility, store a 60-year lake whose
  inflow on day `i` is `i * 7919 % 90`, and submit 300 curves. They take turns to copy their lake with
  the table (0, 1), (1000, 3), until copies are refused. That took 10 s, and 77,700 curves were accepted.
- What it did: 75,745 were finished, and the other 1,955 stayed `queued`, with no progress in the 30 s
  that I waited. The log repeated "a result is waiting to be saved: memory is full". Another
  utility's new curve got 507, and `queued` was all that the waiting planners could see.
- With `STET_MEMORY=128M` and six people, 4,483 of 36,600 were left, and 6,330 of 36,900 in a second
  run. Each time, a restart under the same limit finished them.

**2. A single curve on a long record is accepted, and its replay fails every time.**

- Input: start with `STET_MEMORY=256M`. bo stores a 200-year lake with inflows of 60, and gets the
  result of the curve 500. In other utilities, ann stores 60-year lakes until one is refused (about
  900), and deletes one. bo submits the same curve again, and gets 202.
- What it did: the curve was still `queued` after 150 s and 8 tries, and 45 s after a restart. The log
  said "the job was stopped before it finished". Meanwhile /healthz gave 200, and another curve got 202.
  The result came only after ann had deleted more. In a second run, 15 deleted lakes were too few for
  a new curve, and 25 were enough.
- It's the same at 128M. It didn't happen at 512M, or with a 60-year record at 128M.

### For the owner to decide

These look deliberate, but could hurt a user. I tried each.

- **The ranking can favor a curve that breaks the license, and doesn't say so.** Take Pine Lake with a
  minimum of 7, and one year of 300 inflows of 20 and then 65 of 0. The curve 100 leaves the river dry
  for 65 days, and ranks first with 16000.00. The curve 900 never does, and ranks second with 15137.50.
  Only the trace shows it. This bears on the open question in NOTES.md.
- **One customer who fills the memory also stops others' reads.** At 256M, another utility's finished
  200-year trace got 503, even after a restart, and at 128M so did a 60-year one. At 64M, logins got
  503 too, so an admin with no token couldn't have signed in to delete anything.
- **A consultant's own single run waits for their whole sweep.** One waited 46 s, behind what was left
  of 9,960 replays of 200 years. Other people's runs took under 0.1 s.
- **A lookalike account can collect uploads.** "аnn", with a Cyrillic а, founded a second "Pine PUD"
  and added bo. His list showed two that look alike, `founded_by` included, and she could see the
  reservoir that he sent to hers.

### Tried, and found right

- 300 drawn reservoirs and a copy of each with a table, against a model of my own: every row of the
  trace, each year, firm and average energy, and spill days. They had minimums, droughts, starts on
  29 February, volumes up to 1,000,000,000 and up to 200 years.
- Odd numbers, dates and names, repeated fields, and the largest body.
- Ranks and pages with many ties, and a cursor from another list or from before a restart.
- An outsider on the reservoir and backtest routes, a planner on an admin's, the founding code, and a
  change of password.
- Repeats under one key, 16 at once, and 1,500 submissions through kills, each stored and replayed once.
- A copy of 4,980 curves on a 200-year record through five restarts, and 300 downloads at once. With
  600 people of two utilities sweeping, a third's single run took 0.2 s.
- A second server on the same data, a log that's halved, changed or missing (all refused), one with a
  torn last line (set aside and logged), and both folders of old data.
