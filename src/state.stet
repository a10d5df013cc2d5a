// The stored data, and the rules that every change to it has to follow.
import server/private_rows { Private }
import server/saved_state { Tx }
import server/store
import ./access
import ./curve { Curve }
import ./outcome { Outcome }
import ./site { Site }
import ./valid

pub type Name = Text
  where not it.is_blank() and it.char_count() <= 120, "must have 1 to 120 characters"

pub data Utility { name: Name, founder: Text }

pub data UtilityIndexes { founder: store.Index<Text> }

pub UtilityIndexes is store.Indexes<Text, Private<Utility>> {
  fn add_keys(edit self, _id: Text, stored: Private<Utility>) {
    @founder.add(stored.read_for_index(@founder).founder)
  }
}

pub type Role = admin | planner

// A member's place in one utility. A consultant has one in each that they work for.
pub data Person { name: Text, role: Role }
pub type PersonKey = (Text, Text)  // the utility and the member

pub data PersonIndexes { member: store.Index<Text>, admin_of: store.Index<Text> }

pub PersonIndexes is store.Indexes<PersonKey, Private<Person>> {
  fn add_keys(edit self, key: PersonKey, stored: Private<Person>) {
    (utility, member) = key
    @member.add(member)
    if stored.read_for_index(@admin_of).role is :admin { @admin_of.add(utility) }
  }
}

pub data Reservoir { name: Name, site: Site }
pub type ReservoirKey = (Text, Text)  // the utility and the reservoir

// A submitted curve. Once it has been replayed, it has an Outcome under the same key.
pub data Backtest {
  name: Name,
  submitter: Text,
  submitter_name: Text,
  submitted_at: Moment,
  curve: Curve,
}

pub type BacktestKey = (Text, Text, Text)  // the utility, the reservoir and the backtest

// Within a reservoir, the most firm energy comes first, and then the fewest spill days.
pub type Standing = (Text, Text, Int, Int)

pub fn standing(key: BacktestKey, outcome: Outcome) -> Standing {
  (key.0, key.1, -outcome.firm_energy.units, outcome.spill_days)
}

pub data OutcomeIndexes { standing: store.Index<Standing> }

pub OutcomeIndexes is store.Indexes<BacktestKey, Private<Outcome>> {
  fn add_keys(edit self, key: BacktestKey, stored: Private<Outcome>) {
    @standing.add(standing(key, stored.read_for_index(@standing)))
  }
}

// Every row is private to its utility, whose id begins the row's key.
pub type State {
  pub utilities: store.Table<Text, Private<Utility>, store.InMemory, UtilityIndexes> =
    store.Table(),
  pub people: store.Table<PersonKey, Private<Person>, store.InMemory, PersonIndexes> =
    store.Table(),
  pub reservoirs: store.Table<ReservoirKey, Private<Reservoir>> = store.Table(),
  pub backtests: store.Table<BacktestKey, Private<Backtest>> = store.Table(),
  pub outcomes: store.Table<BacktestKey, Private<Outcome>, store.InMemory, OutcomeIndexes> =
    store.Table(),

  // The most that all reservoirs and curves so far took when they were added. It never goes down.
  pub bytes_admitted: Int = 0,
}

pub State is store.Tables

pub const database = saved_state.Database<State>.new()

pub fn State.is_in(self, utility: Str, member: Str) -> Bool { @people.has((utility, member)) }

fn State.is_admin(self, utility: Str, member: Str) -> Bool {
  @people.all_with_key(it => it.admin_of, utility).keys().has((utility, member))
}

pub State is saved_state.Stored {
  keeps_members = true
  keeps_jobs = true

  // A rule with a message gives the caller 409. The routes keep the others themselves.
  fn rules(before: State, after: State, edit tx: Tx) {
    // A new table won't compile until it's listed here.
    State { utilities: _, people: _, reservoirs: _, backtests: _, outcomes: _, bytes_admitted: _ } =
      after

    guard_utilities(before, after, edit tx)
    guard_people(before, after, edit tx)
    guard_reservoirs(before, after, edit tx)
    guard_backtests(before, after, edit tx)
    guard_results(before, after, edit tx)
    guard_parents(before, after, edit tx)

    // Only the tests that break a rule on purpose skip this.
    if not tx.skips_proof {
      proved require if valid.curves_fit(before) { valid.curves_fit(after) }
      proved require if valid.results_are_replays(before) { valid.results_are_replays(after) }
    }
  }
}

fn guard_utilities(before: State, after: State, edit tx: Tx) {
  tx.guard_rule(
    "a utility stays as it was founded",
    after.utilities.all_old_rows(before.utilities, _ => false),
  )
  tx.guard_rule(
    "a member founds at most 20 utilities",
    after.utilities.count_by(it => it.founder, tx.user_id) <= 20,
    message: "You can found at most 20 utilities.",
  )
}

fn guard_people(before: State, after: State, edit tx: Tx) {
  by_admin = after.people.all_changes(before.people, ((utility, member), _, person) => {
    is_founding_or_leaving =
      member == tx.user_id and (not before.utilities.has(utility) or person is none)
    is_founding_or_leaving or before.is_admin(utility, tx.user_id)
  })

  kept_by_admin = tx.keeps_rule("only an admin gives out roles or removes others", by_admin)
  proved require kept_by_admin

  // Nobody is asked before they're made an admin, so even the last one needs a way out.
  has_admin = after.people.all_changes(before.people, ((utility, _), _, _) => {
    is_empty = after.people.count_under(utility) == 0 and after.reservoirs.count_under(utility) == 0
    is_empty or after.people.count_by(it => it.admin_of, utility) >= 1
  })

  tx.guard_rule(
    "a utility keeps an admin until it's empty",
    has_admin,
    message: "A utility needs an admin for as long as it has any people or reservoirs.",
  )

  has_room = after.people.all_changes(before.people, ((utility, _), _, _) => {
    after.people.count_under(utility) <= 500
  })

  tx.guard_rule(
    "a utility has at most 500 people",
    has_room,
    message: "A utility can have at most 500 people.",
  )
}

fn guard_reservoirs(before: State, after: State, edit tx: Tx) {
  is_allowed = after.reservoirs.all_changes(before.reservoirs, ((utility, _), was, now) => {
    match (was, now) {
      (none, _) => before.is_in(utility, tx.user_id)
      (some(_), none) => before.is_admin(utility, tx.user_id)
      (some(_), some(_)) => false
    }
  })

  kept_is_allowed = tx.keeps_rule(
    "a reservoir is added by its utility, never edited, and removed by an admin",
    is_allowed,
  )
  proved require kept_is_allowed

  has_room = after.reservoirs.all_changes(before.reservoirs, ((utility, _), _, _) => {
    after.reservoirs.count_under(utility) <= 100
  })

  tx.guard_rule(
    "a utility has at most 100 reservoirs",
    has_room,
    message: "A utility can have at most 100 reservoirs.",
  )
}

fn guard_backtests(before: State, after: State, edit tx: Tx) {
  is_allowed = after.backtests.all_changes(before.backtests, ((utility, _, _), was, now) => {
    before.is_in(utility, tx.user_id) and (was is none or now is none)
  })

  kept_is_allowed =
    tx.keeps_rule("a backtest is added or removed by its utility, and never edited", is_allowed)
  proved require kept_is_allowed

  has_room = after.backtests.all_changes(before.backtests, ((utility, _, _), _, now) => {
    now is none or after.backtests.count_under(utility) <= 10_000
  })

  tx.guard_rule(
    "a utility has at most 10,000 backtests",
    has_room,
    message: "A utility can keep at most 10,000 backtests.",
  )
}

fn guard_results(before: State, after: State, edit tx: Tx) {
  // A job has no caller.
  is_final = after.outcomes.all_changes(before.outcomes, (key, was, now) => {
    match (was, now) {
      (_, none) => not after.backtests.has(key)
      (none, some(_)) => tx.user_id == ""
      (some(earlier), some(counted)) =>
        tx.user_id == "" and access.only_gains_count(earlier, counted)
    }
  })

  kept_is_final = tx.keeps_rule(
    "only a job saves a result, which lasts as long as its backtest and only gains a missing count",
    is_final,
  )
  proved require kept_is_final
}

fn guard_parents(before: State, after: State, edit tx: Tx) {
  has_parents = after.reservoirs.all_changes(before.reservoirs, (key, _, now) => {
    now is not none or after.backtests.count_under(key) == 0
  })
    and after.backtests.all_changes(before.backtests, (key, _, now) => {
      if now is none { not after.outcomes.has(key) } else { after.reservoirs.has((key.0, key.1)) }
    })
    and after.outcomes.all_changes(
      before.outcomes,
      (key, _, now) => now is none or after.backtests.has(key),
    )
  kept_has_parents =
    tx.keeps_rule("a backtest has its reservoir, and a result has its backtest", has_parents)
  proved require kept_has_parents
}
