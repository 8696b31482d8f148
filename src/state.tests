// These tests break each rule in `State.rules` on purpose. The mutations never do, so nothing else
// would notice if a rule were weakened or removed.

import ./contest { in_first_round }

fn hosted_by(host_id: Str, code: Str = "FAIR") -> Cookoff {
  Cookoff { host_id, code, details: Details { title: "Fair" } }
}

fn entry(name: Str = "Red", table: Table = :a) -> Entry { Entry { dish: Dish { name }, table } }

// Returns whether the rules let `user_id` make this edit. Before it, Hal hosts one cookoff, in
// which Ann has entered a dish.
fn is_allowed(
  user_id: Str,
  role: Int = 0,
  during: Contest = Contest {},
  make_edit: fn(edit State),
) -> Bool {
  var before = State {}
  before.cookoffs.insert("fair", Cookoff { ..hosted_by("hal"), contest: during })
  before.entries.insert(("fair", "ann"), entry())
  var after = copy before, tx = saved_state.fake_tx(user_id, Moment.epoch(), role)
  make_edit(edit after)
  saved_state.run_rules(before, after, edit tx)
  tx.broken_rule is none
}

test "only staff can set someone else's name" {
  expect is_allowed("ann", current => current.names.put("ann", "Ann"))
  expect not is_allowed("bo", current => current.names.put("ann", "Ann"))
  expect is_allowed("bo", Role.staff.rank(), current => current.names.put("ann", "Ann"))
}

test "only its host can run a cookoff" {
  expect is_allowed("hal", current => current.cookoffs.remove("fair"))
  expect is_allowed("bo", current => current.cookoffs.put("other", hosted_by("bo", "OTHER")))
  expect not is_allowed("bo", current => current.cookoffs.remove("fair"))
  expect not is_allowed("bo", current => current.cookoffs.put("fair", hosted_by("bo")))
  expect not is_allowed("bo", current => current.cookoffs.put("other", hosted_by("hal", "OTHER")))
}

test "only its cook can enter or change a dish" {
  user_id = each("ann", "bo", "hal")
  expect is_allowed(user_id, it => it.entries.put(("fair", "bo"), entry())) == (user_id == "bo")
  expect is_allowed(user_id, it => it.entries.put(("fair", "ann"), entry("Green")))
    == (user_id == "ann")
}

test "only the host can move a cook, or remove someone else" {
  user_id = each("ann", "bo", "hal")
  expect is_allowed(user_id, it => it.entries.put(("fair", "ann"), entry(table: :b)))
    == (user_id == "hal")
  expect is_allowed(user_id, it => it.entries.remove(("fair", "ann"))) == (user_id != "bo")
}

test "nobody enters, leaves or moves while the pots have numbers" {
  started = in_first_round()
  expect not is_allowed("zed", during: started, it => it.entries.put(("fair", "zed"), entry()))
  expect not is_allowed("ann", during: started, it => it.entries.remove(("fair", "ann")))
  expect not is_allowed(
    "hal",
    during: started,
    it => it.entries.put(("fair", "ann"), entry(table: :b)),
  )
  expect is_allowed("ann", during: started, it => it.entries.put(("fair", "ann"), entry("Green")))
}
