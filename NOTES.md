# Notes

## Open questions about the spec

- **May a full server refuse accounts, utilities and people too?** The ticket only names reservoirs,
  copies and curves. But rule 21 has to hold whatever anyone stores, so the small things are refused
  from 65% of the memory, where they used to be from 75% or so. Sign-ins never are, so many thousands
  of accounts with 20 each could still use up the reserve. Should there be a limit on accounts?

## Rules that must always hold

1. No water appears or vanishes. Each day ends with what it started with, plus inflow, minus turbine
   release, minus spill, in whole acre-feet, and the next day starts there.
2. Water is spilled only when the turbines are at full capacity and the pool would still rise above
   the flood-pool top, and then only the excess.
3. Storage never falls below the dead pool, even to meet a minimum release.
4. Firm energy is the energy of the worst year, so it's never more than any year's.
5. Somebody else's sweep of hundreds of curves doesn't hold up my one run.
6. A curve that was accepted gets its result, even after a crash, and that result never changes,
   except that one from an earlier release gains its `short_days`.
7. Nobody outside my utility sees or changes its reservoirs, curves or results, or learns of them
   from a rank, a count, a page or a refusal.
8. Every stored curve fits its dam, and every stored result is the replay of its own curve against
   its own reservoir.
9. On a server with a founding code, someone who has neither the code nor a place in a utility can
   store nothing beyond their own account and sign-ins.
10. Once I've changed my password, nothing that let anyone in as me before still does, unless I
    choose an earlier password again.
11. After an upgrade, everything that's already stored opens as it was, with the same results and
    traces.
12. A day's rate is never outside the rates of the two points around its mean storage, and a fuller
    pool never gets a lower one.
13. Each year's energy is exactly the sum of its days in the trace.
14. How energy is rated never moves any water. A curve has the same storage, release and spill on a
    copy as on the original.
15. A copy is stored with all of its curves or not at all, even through a crash, and the original's
    results and traces stay as they were.
16. Each day releases at least the reservoir's minimum, or else all that's above the dead pool.
17. The minimum takes no more water than it needs. A day that ends below its target has released no
    more than the minimum.
18. With a minimum of 0, every result and trace is what the curve alone gives, including those that
    were stored before there were minimums.
19. `short_days` is exactly the number of days in the trace that release less than the minimum. Until
    that's known it's null, and never a false 0.
20. Once my password is changed or I've logged out, the ended sign-in sees nothing that's stored
    afterward, even by a request that it began earlier.
21. With `STET_MEMORY` of at least 128M and room on the disk, however much anyone stores, a curve
    that's accepted gets its result without a restart or a deletion, and I can still log in and
    download my traces.

## Other rules

- A level is storage in whole acre-feet at the end of the day, and not an elevation.
- Years run from the record's first day, so one that starts on 1 October has water years. A record
  that ends partway through a year is refused.
- The planner gives the first day's storage, and the first year counts toward firm energy like any
  other.
- A negative inflow is refused.
- A reservoir has either one energy rate, in kWh for each acre-foot through the turbines, or a table
  of 2 to 200 rates by storage. A table's storages strictly rise, its rates never fall, and it reaches
  from the dead pool to the flood-pool top.
- With a table, a day's rate is read at the mean of its starting and ending storage, rounded down to
  an acre-foot. Between two points it's on the straight line, rounded down to a hundredth.
- Average energy is the mean of the years, rounded down to a hundredth. It doesn't affect rank.
- A day's inflow can be released on the day that it arrives.
- A minimum release is from 0 to the turbine capacity, and is 0 if it's left out or the reservoir was
  stored without one. A day releases the larger of that and what the curve asks for, not their sum.
- A day that falls short of the minimum isn't made up for later, and doesn't affect rank.
- A queued backtest has `"short_days": null`, while its energies and `spill_days` are left out.
- A curve with a target below the dead pool or above the flood-pool top is refused.
- A curve of 365 targets uses 28 February's on the leap day. One of 366 skips its 60th in other years.
- A record has 1 to 200 years. If it starts on 29 February, its common years start on the 28th.
- A volume is at most 1,000,000,000 acre-feet. An energy rate is 0.01 to 10,000 kWh an acre-foot,
  in hundredths.
- A reservoir can't be edited. To correct or extend its record, add another and submit the curves again.
- A copy changes only the name and the rating, so it has the original's minimum release. It gets
  every backtest that the original has at that moment, queued or done, in the same order, as a new
  sweep of the caller's. The two are then independent.
- A copy that would pass a limit is refused whole. If it would pass both the limit on waiting replays
  and another, it gets the 429, as a single curve does.
- A large copy needs its memory all at once, so it can get 503 or 507 while single curves still fit.
- A full server's 507 comes after a request's 400, 403 or 404, and before a limit's 409 or 429. A
  repeat of a write that was accepted still gets its first reply.
- Once memory is half full, a reply of over 2,000 bytes, as for a long table, isn't kept. A repeat
  under its `Idempotency-Key` then gets 409 `already_done`, and stores nothing more.
- A repeat gets its first reply unchanged, so one that was first sent before an upgrade lacks the
  fields that came with it, such as `minimum_release` or `short_days`.
- Backtests that tie on firm energy and spill days share a rank, and the earlier one is listed first.
- A queued backtest's trace gets 409.
- A long trace has no `Content-Length`. It breaks off, without its last chunk, if the backtest is
  deleted or the caller loses access while it's being sent.
- Each person's curves are replayed one at a time, so their own single run waits for their own
  sweep, even one for another utility. Among the people who are waiting, utilities take turns.
- A replay that fails stays queued and is tried again for ever, up to ten minutes apart. Its
  submitter's other curves are replayed between the tries.
- A founding's `code` is checked after its body is read, and before the limit of 20 or a repeat. So
  a founding that's sent again after the code has changed gets 403, though its utility is kept.
- A `code` that isn't text is a wrong one, and is ignored like any other if the server has none.
- An account that's named by an email address can't be added, since nothing checks that the address
  is theirs. Any name with an @ after its first character counts, and gets 409. One that founded the
  utility can be demoted or removed like anyone else, and can't then be added back.
- A utility keeps an admin for as long as it has any people or reservoirs. The last admin may leave
  an empty one. Nobody can then enter it again, and it still counts among its founder's 20.
- An account can't be deleted.
- A new password that's the same as the old one gets 400, even with its accents typed another way.
- Someone may go back to a password that they had earlier, and it then lets in whoever knew it.
- An account keeps 20 sign-ins at a time. One more ends the one that was least recently used.
- After five wrong old passwords, a change waits its turn or gets 429. Past ten from all addresses
  together, the account gets one try every 30 s, so whoever has one of its tokens can hold one up.
- A backtest belongs to its utility, so it's finished and kept after its submitter has left.
- An outsider gets 404 for every well-formed request under a utility, even a repeat of a write that
  they made before they left. A malformed one gets 400, whether or not the utility exists.
- A person may found 20 utilities, and a utility may have 500 people, 100 reservoirs and 10,000
  backtests. Past those a request gets 409. A person with 10,000 replays waiting, in all of their
  utilities together, gets 429.
