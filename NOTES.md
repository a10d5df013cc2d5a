# Notes

## Rules that must always hold

1. No water appears or vanishes. Each day ends with what it started with, plus inflow, minus turbine
   release, minus spill, in whole acre-feet, and the next day starts there.
2. Water is spilled only when the turbines are at full capacity and the pool would still rise above
   the flood-pool top, and then only the excess.
3. Storage never falls below the dead pool. Each day releases at least the reservoir's minimum, or
   else all that's above the dead pool.
4. The turbines follow the curve. A day ends above its target only with them at full capacity, and
   below it only having released no more than the minimum, so nothing if that's 0.
5. A day's rate is never outside the rates of the two points around its mean storage, and a fuller
   pool never gets a lower one.
6. How energy is rated never moves any water. A curve has the same storage, release and spill on a
   copy as on the original.
7. Each year's energy is exactly the sum of its days in the trace. Firm energy is that of the worst
   year, so it's never more than any year's.
8. `short_days` is exactly the number of days in the trace that release less than the minimum. Until
   that's known it's null, and never a false 0.
9. Every stored curve fits its dam, and every stored result is the replay of its own curve against
   its own reservoir.
10. What the server has accepted, it keeps and finishes. After a crash or an upgrade, all that's
    stored opens as it was. A curve gets its result, and that result and its trace never change,
    except that a result from an earlier release gains its `short_days`. With `STET_MEMORY` of at
    least 128M, however much anyone stores, that takes no restart or deletion, and I can still log
    in and download my traces. These are the exceptions:
    - A full disk holds results back until it has room.
    - On a small server, hundreds of simultaneous downloads or uploads can delay replays, and make
      other requests wait or get 503. If it's nearly full, a few of the largest uploads at once can
      get 500 `unsure`.
    - Many thousands of accounts that each keep 20 sign-ins can use up the spare memory.
    - Curves that an earlier release left queued for lack of memory may stay so, until data is
      deleted or `STET_MEMORY` is raised.
11. A copy is stored with all of its curves or not at all, even through a crash, and the original's
    results and traces stay as they were.
12. Somebody else's sweep of hundreds of curves doesn't hold up my one run.
13. Nobody outside my utility sees or changes its reservoirs, curves or results, or learns of them
    from a rank, a count, a page or a refusal. The exception is a full server's 507, which depends on
    how much everyone has stored.
14. On a server with a founding code, someone who has neither the code nor a place in a utility can
    store nothing beyond their own account and sign-ins.
15. A sign-in that has ended, as by a logout, sees nothing that's stored afterward, even by a request
    that it began earlier. Once I've changed my password, nothing that let anyone in as me before
    still does, unless I choose an earlier password again.

## Other rules

These are the ones that neither SPEC.md nor README.md gives.

### Reservoirs and replays

- A curve's level is the storage at the end of its day, and not an elevation.
- A volume, such as a day's inflow, is from 0 to 1,000,000,000 acre-feet. An energy rate is from 0.01
  to 10,000 kWh an acre-foot, in hundredths.
- A record has 1 to 200 years, and one that ends partway through a year is refused. If it starts on
  29 February, its common years start on the 28th.
- The first year counts toward firm energy like any other, whatever storage the planner starts it with.
- A curve of 366 targets skips its 60th in a common year.
- A day's inflow can be released on the day that it arrives.
- A day that falls short of the minimum isn't made up for later.
- Each person's curves are replayed one at a time, so their own single run waits for their own
  sweep, even one for another utility.
- A replay that fails stays queued and is tried again for ever, up to ten minutes apart. Its
  submitter's other curves are replayed between the tries.

### Results and copies

- A queued backtest is shown without its energies and `spill_days`, and its trace gets 409.
- Backtests that tie on firm energy and spill days share a rank, and the earlier one is listed first.
- A long trace has no `Content-Length`, so one that breaks off is known by lacking its last chunk.
- A backtest belongs to its utility, so it's finished and kept after its submitter has left.
- A copy gets the backtests that the original has at that moment, whether they're queued or done. The
  two are then independent.

### Limits, refusals and repeats

- A person may found 20 utilities, and a utility may have 500 people, 100 reservoirs and 10,000
  backtests. Past those a request gets 409. A person with 10,000 replays waiting, in all of their
  utilities together, gets 429.
- A copy that would pass both the limit on waiting replays and another gets the 429, as a single
  curve does.
- A large copy needs its memory all at once, so it can get 503 or 507 while single curves still fit.
- A full server's 507 comes after a request's 400, 403 or 404, and before a limit's 409 or 429. A
  repeat of a write that was accepted still gets its first reply.
- An outsider gets 404 for every well-formed request under a utility, even a repeat of a write that
  they made before they left. A malformed one gets 400, whether or not the utility exists.
- Once memory is half full, a reply of over 2,000 bytes, as for a long table, isn't kept. A repeat
  under its `Idempotency-Key` then gets 409 `already_done`, and stores nothing more.
- A repeat gets its first reply unchanged, so one that was first sent before an upgrade lacks the
  fields that came with it, such as `minimum_release` or `short_days`.

### Utilities and accounts

- A founding's `code` is checked after its body is read, and before the limit of 20 or a repeat. So
  a founding that's sent again after the code has changed gets 403, though its utility is kept.
- A `code` that isn't text is a wrong one, and is ignored like any other if the server has none.
- Any account name with an @ after its first character counts as an email address, and adding it to
  a utility gets 409, since nothing checks that the address is theirs. One that founded the utility
  can be demoted or removed like anyone else, and can't then be added back.
- Once the last admin has left an empty utility, nobody can enter it again, and it still counts among
  its founder's 20.
- An account can't be deleted.
- A new password that's the same as the old one gets 400, even with its accents typed another way.
- An account keeps 20 sign-ins at a time. One more ends the one that was least recently used.
- After five wrong old passwords, a change waits its turn or gets 429. Past ten from all addresses
  together, the account gets one try every 30 s, so whoever has one of its tokens can hold one up.
