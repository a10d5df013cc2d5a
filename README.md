# Rule curve backtests

This is an HTTP service that tells hydropower planners how a rule curve would have done. A rule curve
is a target storage for each day of the year. You submit one, and a background job replays it against
your reservoir's record of daily inflow. The result has the curve's firm energy, which is the energy
of its worst year, and its average energy. It also counts the days that spill, and the days that miss
the minimum release. Results are kept, so you can rank your candidates and download each one's daily
trace. Many utilities can share one server, and each sees only its own data.

## An example

Run this from the project's folder. It needs `stet`, python3 and curl 7.82 or later. It starts a
server on an empty folder, stores a reservoir, replays a curve against it, and stops the server.

```sh
stet build
DATA=$(mktemp -d) tmp/main > tmp/server.log 2>&1 &
server=$!

api=http://127.0.0.1:8080
curl -s -o /dev/null --retry 10 --retry-connrefused $api/healthz  # This waits for it to start.
field() { python3 -c "import json, sys; print(json.load(sys.stdin)['$1'])"; }
token=$(curl -s $api/join --json '{"name": "ann", "password": "a long password"}' | field token)
call() { curl -s -w '\n' -H "Authorization: Bearer $token" "$@"; }

utility=$api/utilities/$(call $api/utilities --json '{"name": "Pine PUD"}' | field id)

# A wet year, and then a dry leap year.
lake=$utility/reservoirs/$(call $utility/reservoirs --json '{
  "name": "Pine Lake", "dead_pool": 100, "flood_pool_top": 1000, "turbine_capacity": 50,
  "kwh_per_acre_foot": 2.5, "initial_storage": 500, "first_day": "1963-01-01",
  "inflows": '"$(python3 -c 'print([60] * 365 + [0] * 366)')"'}' | field id)

backtest=$lake/backtests/$(call $lake/backtests --json '{
  "name": "Half full", "targets": '"$(python3 -c 'print([500] * 365)')"'}' | field id)

sleep 1
call $lake/ranking  # "firm_energy_kwh":1250.00,"average_energy_kwh":23437.50,"spill_days":315,…
call $backtest/trace.csv -o tmp/trace.csv

# A copy that rates energy by how full the pool is. It gets all of the lake's curves.
by_head=$utility/reservoirs/$(call $lake/copies --json '{
  "name": "Pine Lake by head", "energy_table": [
    {"storage": 0, "kwh_per_acre_foot": 1},
    {"storage": 400, "kwh_per_acre_foot": 2},
    {"storage": 1100, "kwh_per_acre_foot": 3}]}' | field id)

sleep 1
call $by_head/ranking  # "firm_energy_kwh":1248.00,"average_energy_kwh":26187.50,"spill_days":315,…

kill $server
```

## Reservoirs, curves and results

Volumes are whole acre-feet, and `turbine_capacity` is the most that the turbines pass in a day. A
reservoir's `inflows` has one number for each day from `first_day`, and its years are counted from
that day, so a record that starts on 1 October has water years. A reservoir can't be edited. To
correct or extend its record, add another and submit the curves again.

A curve has 365 or 366 `targets`, which always run from 1 January. It's refused if any is below the
`dead_pool` or above the `flood_pool_top`. Each day, the turbines release what's above the target, up
to their capacity, and whatever is still above the flood-pool top is spilled. The ranking puts the
most firm energy first, and then the fewest spill days. Average energy doesn't affect it.

**A reservoir has either one `kwh_per_acre_foot` or an `energy_table`.** With one rate, emptying the
pool looks free, so use a table if the head varies. It has 2 to 200 points, whose storages rise and
whose rates never fall, from the dead pool or below to the flood-pool top or above. Each day is rated
at the mean of its starting and ending storage, on the straight line between two points.

**To try your curves with another rating, make a copy.** It changes only the reservoir's name and
rating. The original's curves are all submitted to it, in the same order, as a new sweep of yours. A
copy that would pass a limit is refused whole.

**If the dam's license requires a flow in the river, give the reservoir a `minimum_release`,** in
acre-feet a day, from 0 to its `turbine_capacity`. If you leave it out it's 0, and the turbines shut
off whenever the pool is under its curve. A copy has its original's, and can't be sent another.

On a day when the curve would release less than the minimum, the minimum is released instead. The
pool then ends below its target, and regains it as later inflow allows. That water goes through the
turbines, so it's part of the trace's `release`, and makes energy like any other.

**The minimum stops at the dead pool.** In a drought, a day releases just what's above that, which
may be nothing. A result's `short_days` is how many days release less than the minimum, and is null
while it's queued. **It doesn't affect rank,** so check it before you choose the first curve. With a
minimum of 7, "Half full" above reaches the dead pool on 8 March 1964, and has 299 short days.

## Routes

`U` stands for `/utilities/:utility`, and `R` for `U/reservoirs/:reservoir`. Only a utility's people
can use the routes under it.

| Route | What it's for |
|-|-|
| `POST /join`, `POST /login` | Send a `name` and a `password` to get a `token`. Don't use an email address, or no admin can add you. |
| `POST /logout` | End this sign-in. |
| `POST /password` | Send your `old_password` and a `new_password` to get a new `token`. All of your earlier tokens stop working. |
| `POST /utilities` | Found a utility with this `name`, and become its admin. If the server has a founding code, send it as `code`, or you get 403 `bad_code`. |
| `GET /utilities` | List the utilities that you're in. Each has `founded_by`, the name of the account that founded it, even if they've left. |
| `GET U/people` | List its people. |
| `PUT U/people/:name` | Give an account the `role` of `admin` or `planner`. Only an admin may. |
| `DELETE U/people/:name` | Leave, or remove someone else if you're an admin. The last admin has to remove everyone else and the reservoirs first. |
| `POST U/reservoirs` | Store a reservoir and its inflow record. |
| `GET U/reservoirs`, `GET R` | See reservoirs, without their inflows. |
| `DELETE R` | Delete a reservoir and all of its backtests. Only an admin may. |
| `POST R/copies` | Send a `name` and either kind of rate. You get 201 with the new reservoir. |
| `POST R/backtests` | Submit a curve's `name` and `targets`. You get 202 with the new backtest. |
| `GET R/backtests` | List backtests, newest first. Each has a `status` of `queued` or `done`. |
| `GET R/ranking` | List those that are done, best first. |
| `GET R/backtests/:id` | See one, with its targets and each year's energy. |
| `GET R/backtests/:id/trace.csv` | Download each day's storage, inflow, release, spill, target and energy, and with a table its rate. |
| `DELETE R/backtests/:id` | Delete one. Only an admin or its submitter may. |
| `GET /healthz` | Ask whether the server is up. |

A list is `{"items": […], "next": …}`. Pass `next` as `?from=` for the following page. A page has 50
items, unless you ask for 1 to 200 with `?limit=`. An `Idempotency-Key` header makes it safe to send a
reservoir, a copy or a curve again, for a day. After that, a repeat is stored as new. A `token` lasts
30 days from its login. NOTES.md has the limits, and what was decided where the spec is silent.

**Check `founded_by` before you upload.** People are added without being asked, and utilities' names
may repeat. So someone else can put a second "Pine PUD" in your list, and read what you send to it.
Read the name closely, since anyone can sign up under one that looks like your colleague's.

**Give each utility two admins,** since a forgotten password can't be recovered. The other admin can
then add your new account and remove the old one. If a password leaks, change it before someone else
does, and then check your utilities' people for anyone whom they added.

## Operating a server

`stet build` writes the server to tmp/main. It takes its settings from the environment.

| Variable | What it sets |
|-|-|
| `HOST`, `PORT` | The server listens there, or else on 127.0.0.1:8080. |
| `DATA` | It keeps its data in that folder, or else in data/. |
| `STET_MEMORY` | It uses at most that much memory, or else the machine's. **Give it at least 128M.** |
| `FOUNDING_CODE` | Founding a utility takes that code. If it isn't set, anyone may found one. |

**On a shared server, set `FOUNDING_CODE`** to a text of at least 16 characters that's hard to guess,
and give it to your customers. Without it, any stranger can found a utility and fill the server. A
shorter code, even an empty one, stops the server at its start. Signing up stays open, someone whom
an admin adds needs no code, and setting or changing it takes nothing from the utilities that exist.
A customer, or anyone they add, can still fill the server.

**The server is full when 60% of its memory is spoken for,** counting the results that queued curves
will need. All of the data is held in memory too, at about 200 KB for a 60-year record and 2 KB for a
backtest. So 128M holds about 330 lakes of 60 years or 22,000 of their curves, and 256M holds over
twice that. On a full server, new reservoirs, copies and curves get 507 `full` and store nothing,
until some data is deleted. From 65%, so do new accounts, utilities and people, and a change of role
that has an `Idempotency-Key`. The rest is kept so that accepted curves finish, and people can log in,
download and delete.

**A flood of requests can still use up the spare memory for a while.** On a small server, hundreds of
simultaneous downloads or uploads can make other requests wait or get 503, and delay replays. If that
server is nearly full, a few of the largest uploads at once can get 500 `unsure`, so those are best
sent under an `Idempotency-Key`. There's no limit on the number of accounts, and sign-ins are never
refused for room, so many thousands of accounts that each kept 20 could use it up too.

**A full disk holds results back until there's room.** Their curves stay `queued`, and then finish by
themselves. `/healthz` answers even when nothing can be saved, so watch the disk and the log too.

**Back up the data before you upgrade,** since an earlier release may not start on it afterward. Older
data opens as it was, with a minimum of 0 if it had none. Results that lack `short_days` show it as
null until they've been counted in the background, at about 1,000 a second for 60-year records.

Data that an earlier release filled past 60% opens under the same limit, and needs no more memory for
that first start. The server is then full until enough is deleted. If that release left curves `queued`
for lack of memory, some may stay so until you delete data or raise `STET_MEMORY`.

## What's proved, and what's only tested

The compiler has checked a proved statement for every possible input. A tested one has been checked
only in the cases that the tests try.

**These are proved of every replay:**

- Each day balances, and starts with what the day before ended with. So does the whole record.
- Spill is just what would be above the flood-pool top with the turbines at full capacity, and they
  are at full capacity whenever there is any.
- Storage stays from the dead pool to the flood-pool top.
- Release never exceeds capacity. A day ends above its target only with the turbines at full capacity.
- A day that ends below its target has released no more than the minimum, so nothing if that's 0.
- A day releases at least the minimum, unless it ends at the dead pool.
- The inflows are for one day after another from `first_day`, and each date gets the curve's target
  for its month and day. A curve of 365 gives the leap day 28 February's.
- Each year starts on an anniversary of `first_day`, and has 365 or 366 days. Together they cover
  the record.
- A day's energy is its release times the rate at its mean storage. That mean is rounded down to an
  acre-foot.
- A table's rate is on the straight line between the two points around that storage, rounded down to
  a hundredth, and is never outside their rates. A fuller pool never gets a lower one.
- A year's energy is exactly the sum of its days'. Firm energy is the lowest of those, average energy
  is their mean, rounded down to a hundredth, and spill days are the days with any spill.
- Short days are exactly the days that release less than the minimum.
- Two reservoirs that differ only in their rating give a curve the same storage, release and spill.
- The replay ends without a crash, if every target is from the dead pool to the flood-pool top. How
  long it takes isn't proved.

**These are proved of the stored data,** for every route and job:

- Every curve has its reservoir, and its targets are from that dead pool to that flood-pool top.
- Every result is the replay of its own curve against its own reservoir, so its firm energy is that
  of its worst year, and its short days are right unless they're yet to be counted. This rests on a
  check at every save, that what was replayed is what's stored.
- Only a utility's people add or remove its reservoirs and curves, and only its admins delete a
  reservoir, give out roles or remove others.
- Reservoirs and curves are never edited, and a result stays unchanged as long as its backtest, except
  that it may gain the short days that it lacked.

The first two aren't proved of data that an earlier release wrote, but each download checks that its
trace adds up to the saved result.

**The step that copies curves is proved.** If it succeeds, the copy gets as many backtests as the
original has. Every curve is on both, with the same name and targets, and no stored backtest is
changed or lost. That `POST R/copies` runs this step on the right two reservoirs is only tested.

**These are proved of privacy:**

- What a utility stores is read only for one of its people, or to work out its results and the room
  that they need. That doesn't cover where it goes once it's read, or what's kept for looking it up:
  ids, counts, who its people, admins and founder are, and each result's firm energy and spill days.
- When an outsider asks for one reservoir, backtest or trace, nothing that the utility stores changes
  the answer or the refusal. For lists, the ranking and requests that change something, that's only
  tested, as is turning an answer into JSON or CSV.

These proofs trust sign-in and the store. Neither they nor the tests cover how long a reply takes.
An id tells when it was made, and so can show that others were made in the same millisecond.

**The founding code's check is proved.** `POST /utilities` makes no change until it has passed. On a
server that has a code, just that exact text passes, and on one that has none, anything does. Reading
the code from the setting and from the request is only tested.

**The server checks some rules on every change.** It checks who changes which rows, as above, that a
utility keeps an admin until it's empty, and the limits on utilities, people, reservoirs and backtests.

**These are only tested:**

- A sweep doesn't hold up someone else's run, and utilities take turns however many people each has.
- An accepted curve gets its result through crashes, disk faults and failed replays.
- A copy has its original's dam, minimum and record, and its curves are in order, the caller's, and
  replayed like any sweep. It's stored whole or not at all, through crashes, races and limits, and
  leaves the original's results and traces as they were.
- However much is stored in 128M or more, accepted curves finish, and logins and downloads work, with
  the exceptions under "Operating a server". The sizes that the server counts on were measured.
- An earlier release's results all get their short days, through crashes and disk faults.
- A server that's full starts again under the same memory limit, and a record reads back unchanged.
- Another utility's data changes no rank, count, page or refusal, and uses up none of your limits. The
  exception is a full server's 507, since all utilities share the memory. How much of that is used
  also decides whether a long reply is kept for a repeat of its request.
- Someone who has neither the code nor a place in a utility stores only their account and sign-ins,
  by any route. No reply, log or file has the code.
- `founded_by` names the founder, whatever has become of their place in the utility.
- After a change of password, the old one and every earlier token are refused, through crashes and
  logins at the same moment. The person keeps their places and curves, and guesses are slowed.
- A sign-in that has ended sees nothing that's stored afterward, even by a request that it held open.
- A long download breaks off if its backtest is deleted or its reader loses access meanwhile.
- The ranking is in the right order, and only an admin or its submitter deletes a backtest.
- A valid request is accepted, what's stored is what you sent, including the minimum, and the replies
  and the CSV show what the replay worked out. That includes joining the parts that a trace is sent in.

## Running the checks

These two commands check the proofs and run the tests. A change has to pass both.

```sh
stet prove --thorough
stet test --thorough --scripts
```

The tests compare the simulation with a slow model on every day, both directly and through the server.
The scripts in test/ run the built server. test/largest.stet gives it 200-year records, and
test/large_copy.stet has it copy 4,999 curves. The test/full_* scripts fill its memory.
test/upgrade.stet checks that data from before energy tables, minimums and short days gives the same
results and traces. saved/ records the types that are stored, so that a release can't change them
unnoticed.

The scripts in slow/ take longer, so those commands leave them out. This runs one of them, in an empty
folder, and it exits with 0 if it passes. slow/full_disk.stet also needs Linux's `prlimit`.

```sh
stet build
stet build slow/full_of_sweeps.stet --dev -o tmp/slow
(built=$PWD/tmp && cd "$(mktemp -d)" &&
  PROGRAM="$built/main" PORT=8091 URL=http://127.0.0.1:8091 "$built/slow")
```
