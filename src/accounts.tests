import json
import tasks
import unicode
import server/scenarios {
  Reply, TestClient, anonymous, as_user, checkpoint, count_writes_containing, day, power_loss,
  served_routes, start, stored_rows, wait,
}
import ./clients { add_person, add_reservoir, found_utility, password_change, with_server }

with scenarios

const first_password = "a long password"
const second_password = "another long password"

// `path` is /join or /login.
fn enter(path: Str, name: Str, password: Str) -> Reply {
  anonymous().post(path, json.object().put("name", name).put("password", password).finish())
}

fn ann_by(reply: Reply) -> TestClient { as_user("ann").with_login(reply) }

fn change(person: TestClient, from: Str, to: Str) -> Reply {
  person.post("/password", password_change(from, to))
}

test "a leaked password can be changed" {
  with_server(() => {
    ann = ann_by(enter("/join", "ann", first_password))
    pine = found_utility(ann, "Pine PUD")
    bo = add_person(ann, pine, "bo", "admin")
    ranking = "{add_reservoir(bo, pine, "Pine Lake")}/ranking"
    earlier = List.filled_by(2, _ => ann_by(enter("/login", "ann", first_password)))

    expect change(earlier[0], "not my password", second_password).status() == 403
    expect change(earlier[0], first_password, "abc").status() == 400
    expect change(anonymous(), first_password, second_password).status() == 401
    expect earlier.all(session => session.get(ranking).status() == 200)

    changed = change(earlier[0], first_password, second_password)
    expect changed.status() == 200
    if each(false, true) { start([]) }

    expect earlier.all(session => session.get(ranking).status() == 401)
    expect enter("/login", "ann", first_password).status() == 401
    expect ann_by(changed).get(ranking).status() == 200
    expect enter("/login", "ann", second_password).status() == 200
    expect bo.get(ranking).status() == 200
  })
}

// Whether every route that a stranger can't use turns this client away too.
fn is_shut_out(client: TestClient) -> Bool {
  served_routes().all(((method, route)) => {
    route is "/join" | "/login" | "/healthz"
      or client.call(method, route.replace(":", ""), "").status() == 401
  })
}

test "after each change, no earlier password or token gets in, by any route" {
  with_server(() => {
    passwords: List<Text> = [first_password, second_password, "a third long password"]
    var ann = ann_by(enter("/join", "ann", passwords[0])), earlier = List<TestClient>()
    for at in 1..passwords.size {
      earlier.extend([ann, ann_by(enter("/login", "ann", passwords[at - 1]))])
      changed = change(ann, passwords[at - 1], passwords[at])
      expect changed.status() == 200
      ann = ann_by(changed)
      if each(false, true) {
        power_loss()
        start([])
      }

      expect earlier.all(is_shut_out) and ann.get("/utilities").status() == 200
      for leaked in passwords[..at] {
        expect enter("/login", "ann", leaked).status() == 401
        expect change(ann, leaked, "a thief's own password").status() == 403
      }
    }
  })
}

test "a change that would leave the old password working is refused" {
  with_server(() => {
    // These are one password, with its accent typed in two ways.
    (composed, decomposed) = ("caf\u{e9} by the dam", "cafe\u{301} by the dam")
    ann = ann_by(enter("/join", "ann", composed))
    expect enter("/login", "ann", decomposed).status() == 200

    expect change(ann, each(composed, decomposed), each(composed, decomposed)).status() == 400
    expect change(ann, "not my password", "not my password").status() == 403
    expect ann.get("/utilities").status() == 200
  })
}

test "going back to an earlier password is allowed, and brings back none of its tokens" {
  with_server(() => {
    first = ann_by(enter("/join", "ann", first_password))
    second = ann_by(change(first, first_password, second_password))
    expect change(second, second_password, first_password).status() == 200
    expect enter("/login", "ann", first_password).status() == 200
    expect is_shut_out(first) and is_shut_out(second)
  })
}

test "an account's 21st sign-in ends the one that was least recently used" {
  with_server(() => {
    var sessions: List<TestClient> = [ann_by(enter("/join", "ann", first_password))]
    for _ in 1..20 {
      sessions.push(ann_by(enter("/login", "ann", first_password)))
    }

    wait(1s)
    expect sessions[0].get("/utilities").status() == 200

    sessions.push(ann_by(enter("/login", "ann", first_password)))
    for at, session in sessions {
      expect session.get("/utilities").status() == if at == 1 { 401 } else { 200 }
    }
  })
}

test "a token lasts 30 days from its login, however often it's used" {
  with_server(() => {
    ann = ann_by(enter("/join", "ann", first_password))
    statuses = List.filled_by(31, _ => {
      wait(day)
      ann.get("/utilities").status()
    })

    expect statuses[..29].all(status => status == 200) and statuses[30] == 401
  })
}

test "a thief who acts during the change doesn't stay in beside me" {
  set_time_limit(2m)
  with_server(() => {
    ann = ann_by(enter("/join", "ann", first_password))
    thief = ann_by(enter("/login", "ann", first_password))
    is_login = each(true, false)
    (anns, thiefs) = simulate(
      only: [],
      () => tasks.all(
        () => change(ann, first_password, second_password),
        () => if is_login {
          enter("/login", "ann", first_password)
        } else {
          change(thief, first_password, "a thief's own password")
        },
      ),
    )

    // Of two changes, just one is made. A login can't stop one.
    if is_login {
      expect anns.status() == 200
      expect thiefs.status() != 200 or is_shut_out(ann_by(thiefs))
    } else {
      expect (anns.status() == 200) != (thiefs.status() == 200)
      expect (enter("/login", "ann", "a thief's own password").status() == 200)
        == (thiefs.status() == 200)
    }

    expect (enter("/login", "ann", second_password).status() == 200) == (anns.status() == 200)
    expect is_shut_out(ann) and is_shut_out(thief)
  })
}

test "whatever fails, the password and its tokens are replaced together or not at all" {
  set_time_limit(2m)
  with_server(() => {
    ann = ann_by(enter("/join", "ann", first_password))
    reply = simulate(() => change(ann, first_password, second_password))
    start([])

    is_changed = enter("/login", "ann", second_password).status() == 200
    expect is_changed or reply.end is not :status(200)
    expected = if is_changed { 401 } else { 200 }
    expect enter("/login", "ann", first_password).status() == expected
    expect ann.get("/utilities").status() == expected
    expect is_changed or change(ann, first_password, second_password).status() == 200
  })
}

test "a new password is refused just when sign-up would refuse it" {
  set_time_limit(2m)
  name = each(
    "Rosalind-Franklin",
    "Zo\u{eb}-\u{130}pek-Stra\u{df}e-\u{39f}\u{3a3}",
    "Zoe\u{308}-Franklin",
    "rosalind@pine.example",
  )
  spellings: List<Text> = [
    name,
    name.lower_ascii(),
    name.upper_ascii(),
    unicode.lower(name),
    unicode.upper(name),
    unicode.lower_simple(name),
    unicode.fold_simple(name),
    name.replace("\u{df}", "\u{1e9e}").replace("i", "\u{131}"),
    unicode.nfd(name),
    " {name}",
    "{name}\t",
    "{name}\u{a0}",
    "{name}!",
    "rosalind",
  ]
  others: List<Text> = [
    "",
    "abc",
    "7 chars",
    "8 chars!",
    "\u{e9}".repeat(7),
    "iloveyou",
    "ILoveYou",
    "with a \u{0} in it",
    "x".repeat(4_096),
    "x".repeat(4_097),
    "\u{e9}".repeat(2_049),
  ]

  candidates = spellings + others
  candidate = candidates[each(0..candidates.size)]
  with_server(() => {
    joined = enter("/join", name, candidate)
    is_allowed = joined.status() != 400
    ready = if is_allowed {
      change(ann_by(joined), candidate, first_password)
    } else {
      enter("/join", name, first_password)
    }

    expect change(ann_by(ready), first_password, candidate).status()
      == if is_allowed { 200 } else { 400 }
    expect enter("/login", name, if is_allowed { candidate } else { first_password }).status()
      == 200
  })
}

test "guesses at the old password are slowed, even if they're sent together" {
  with_server(() => {
    ann = ann_by(enter("/join", "ann", first_password))
    began = Clock.monotonic()
    for i in 0..5 {
      expect change(ann, "guess {i}", second_password).status() == 403
    }

    expect Clock.monotonic() - began < 1s

    guesser = ann.with_timeout(2m)
    statuses = tasks.map_index(50, i => change(guesser, "guess {i}", second_password).status())
    expect statuses.all(status => status is 403 | 429)
    expect statuses.count(status => status == 403) <= 10

    wait(10m)
    expect change(ann, first_password, second_password).status() == 200
  })
}

test "a change stores neither password, and leaves no more rows than there were" {
  with_server(() => {
    since = checkpoint()
    ann = ann_by(enter("/join", "ann", first_password)).with_header("idempotency-key", "1")
    tables = stored_rows().map(row => row.table)
    replies = [
      change(ann, second_password, first_password),
      change(ann, first_password, first_password),
      change(ann, first_password, second_password),
    ]

    expect replies.map(reply => reply.status()) == [403, 400, 200]
    expect stored_rows().map(row => row.table) == tables
    for password in [first_password, second_password] {
      expect not replies.any(reply => reply.contains(password))
      expect since.places_reached(password).is_empty() and count_writes_containing(password) == 0
    }
  })
}
