// These tests run the real server on a disk that a partner has filled. They limit its free bytes,
// since `set_disk_fault(:full)` would also fail the writes that the store has kept room for.
import json
import tasks
import server/scenarios {
  Reply, TestClient, anonymous, as_user, kill, main_host, power_loss, start, wait,
}
import ./bodies { batch, codebook, missing, record, size_variable }
import ./main
import ./rotation_survey { add_rotation }
import ./teams {
  Team, as_analyst, as_coordinator, as_partner, log_in, login_form, new_team, sign_up,
}

with scenarios

fn with_small_disk(scene: fn(Team)) {
  scenarios.run(main.main, autostart: false, () => {
    set_free_bytes(24 << 20)
    start([])
    scene(new_team("ann"))
  })
}

fn set_free_bytes(bytes: Int) {
  main_host().edit_disk(disk => { disk.free_bytes = bytes })
}

fn Team.person(self, name: Str) -> Text { "{@path}/people/{name}" }
fn Team.records(self) -> Text { "{@path}/sites/fr/records" }
fn Team.record(self, n: Int) -> Text { "{@records()}/{record_id(n)}" }

fn Team.give_role(self, name: Str, role: Str) -> Int {
  @coordinator.put(@person(name), role).status()
}

fn record_id(n: Int) -> Text { "r{n.zero_pad(60)}" }

fn numbered(first: Int, count: Size) -> Text {
  batch(List.filled_by(count, n => record(record_id(first + n))))
}

// The French partner sends records until even a batch of one is refused. Returns how many were
// accepted.
fn Team.fill_disk(self) -> Int {
  var accepted = 0
  for count in [Size(1_000), 100, 1] {
    loop {
      status = @french.post(@records(), numbered(accepted, count)).status()
      if status == 507 { break }
      expect status == 200
      accepted += count
    }
  }

  accepted
}

test "on a full disk, people are demoted, leave and are removed, and that outlasts a kill" {
  set_time_limit(5m)
  with_small_disk(team => {
    Team { path, coordinator, french, .. } = team
    (dee, cy) = (team.add_person("dee", as_coordinator), team.add_person("cy", as_analyst))
    (eve, fay) =
      (team.add_person("eve", as_partner("fr")), team.add_person("fay", as_partner("fr")))
    accepted = team.fill_disk()
    expect accepted > 170_000

    for (name, role) in [("eve", as_analyst), ("fay", as_partner("pl")), ("dee", as_analyst)] {
      expect team.give_role(name, role) == 204
    }

    expect eve.get(team.records()).status() == 403 and fay.get(team.records()).status() == 403
    expect dee.delete(team.person("ann_fr")).status() == 403

    expect cy.delete(team.person("cy")).status() == 204 and cy.get(path).status() == 404
    expect coordinator.delete(team.person("ann")).status() == 409

    for n in 0..100 { expect french.delete(team.record(n)).status() == 204 }
    expect coordinator.delete(team.person("ann_fr")).status() == 204
    expect french.get(team.records()).status() == 404
      and french.delete(team.record(100)).status() == 404
    expect coordinator.post(team.records(), numbered(accepted, 1_000)).status() == 507

    kill()
    start([])
    people = json.decode<Map<Text, json.RawJson>>(coordinator.get(path).json_at("people"))
    expect Map.of_pairs(people.map((name, role) => (name, copy role.text()))) == Map.of_pairs([
      ("ann", copy as_coordinator),
      ("ann_pl", as_partner("pl")),
      ("ann_analyst", as_analyst),
      ("dee", as_analyst),
      ("eve", as_analyst),
      ("fay", as_partner("pl")),
    ])
    expect team.record_ids() == List.filled_by(Size(accepted - 100), n => record_id(100 + n))
  })
}

data Page is json.Json { records: Map<Text, json.RawJson>, next: Text? }

fn Team.record_ids(self) -> List<Text> {
  var ids = List<Text>(), from = ""
  loop {
    page = json.decode<Page>(@coordinator.get("{@records()}?from={from}").body)
    ids.append(page.records.keys())
    from = page.next else return ids
  }
}

// Leaves only the room that the store has already taken, which is far quicker to fill.
fn Team.fill_disk_early(self) {
  set_free_bytes(0)
  _ = @fill_disk()
}

type Right = see_survey | list_fr | list_pl | remove_others

fn Team.rights_of(self, person: TestClient) -> List<Right> {
  if person.get(@path).status() == 404 { return [] }
  Right.all.filter(right => match right {
    :see_survey => true
    :list_fr => person.get(@records()).status() == 200
    :list_pl => person.get("{@path}/sites/pl/records").status() == 200
    :remove_others => person.delete(@person("nobody")).status() != 403
  })
}

// Eve already stands where Dee is to, so the server itself shows whether Dee would lose anything.
test "on a full disk, a change to someone's role is saved just if they lose a right by it" {
  set_time_limit(2m)
  roles: List<Text> = [as_coordinator, as_analyst, as_partner("fr"), as_partner("pl")]
  (before, after) = (each(roles), each(roles.map(role => some(role)) + [none]))
  if after == before { return }
  is_own_doing = (before == as_coordinator or after is none) and each(false, true)
  with_small_disk(team => {
    dee = team.add_person("dee", before)
    eve = if after is some(role) { team.add_person("eve", role) } else { sign_up("eve") }
    (had, wanted) = (team.rights_of(dee), team.rights_of(eve))
    loses_a_right = had.any(right => not wanted.has(right))
    team.fill_disk_early()

    (caller, place) = (if is_own_doing { dee } else { team.coordinator }, team.person("dee"))
    reply = if after is some(role) { caller.put(place, role) } else { caller.delete(place) }
    expect reply.status() == if loses_a_right { 204 } else { 507 }
    rights = if loses_a_right { wanted } else { had }
    expect team.rights_of(dee) == rights

    power_loss()
    set_free_bytes(24 << 20)  // The store takes no changes until it has copied its journal.
    start([])
    expect team.rights_of(dee) == rights
  })
}

// Repeats a request until it's refused, and returns how many times it worked.
fn times_until_full(send: fn(Int) -> Reply) -> Int {
  var done = 0
  loop {
    status = send(done).status()
    if status == 507 { return done }
    expect status is 200 | 204
    done += 1
  }
}

test "a partner who deletes all the records that he can on a full disk can still be removed" {
  set_time_limit(5m)
  with_small_disk(team => {
    set_free_bytes(2 << 20)
    _ = team.fill_disk()
    expect times_until_full(n => team.french.delete(team.record(n))) >= 1_000

    coordinator = as_user("ann").with_login(log_in("ann"))
    expect coordinator.delete(team.person("ann_fr")).status() == 204
    expect team.french.delete(team.record(9_000)).status() == 404
  })
}

test "on a full disk, a missing row or a wrong join key is reported ahead of the 507" {
  set_time_limit(5m)
  with_small_disk(team => {
    Team { path, coordinator, french, .. } = team
    key = "barley-and-oats-2027"
    add_rotation(team)
    start(["JOIN_KEY={key}"])
    accepted = team.fill_disk()
    deleted = times_until_full(n => french.delete(team.record(n)))

    for place in ["sites/fr/records/none", "variables/none", "sites/fr/codes/none"] {
      expect coordinator.delete("{path}/{place}").status() == 404
    }

    expect coordinator.delete("{team.records()}/f1").status() == 507
    expect coordinator.get(team.records()).int_at("total") == 1 + accepted - deleted

    // The reserve is checked before `State.rules`, which would answer these with 409.
    for place in ["variables/crop", "sites/fr/codes/crop"] {
      expect coordinator.delete("{path}/{place}").status() == 507
    }

    for (offered, status) in [("wheat-and-rye-2028", 403), (key, 507)] {
      form = "{login_form("eve")}&join_key={offered}"
      expect anonymous().post("/join", form, :form).status() == status
    }

    expect coordinator.delete(team.person("ann_fr")).status() == 204
  })
}

test "once a partner has used up the logins, a coordinator needs a token that she already has" {
  set_time_limit(5m)
  with_small_disk(team => {
    team.fill_disk_early()
    expect times_until_full(_ => log_in("ann_fr")) >= 500
    expect log_in("ann").status() == 507
    expect team.coordinator.delete(team.person("ann_fr")).status() == 204
  })
}

// The ways to use the store's reserve that anyone could repeat without end.
type Habit = deleting | deleting_many_at_once | logging_in | signing_up

fn Team.indulge(self, habit: Habit, n: Int) -> Reply {
  match habit {
    :deleting => @french.delete(@record(n))

    // An idempotency key is saved with its change, and makes that larger.
    :deleting_many_at_once => tasks.map_index(100, i => {
      @french.with_header("idempotency-key", record_id(100 * n + i)).delete(@record(100 * n + i))
    })[0]
    :logging_in => log_in("ann_fr")
    :signing_up => {
      if n % 500 == 0 { wait(1h, jumps: 1) }  // An address may make 600 accounts an hour.
      anonymous().post("/join", "name=m{n}&password=a+long+password", :form)
    }
  }
}

test "whatever uses up the room on a full disk, some is left for taking access away" {
  set_time_limit(5m)
  habit = each(Habit.all)
  with_small_disk(team => {
    Team { path, coordinator, french, .. } = team
    (unused, codes) = ("{path}/variables/herd", "{path}/sites/fr/codes/size")
    for variable in ["herd", "size"] { team.define(variable, size_variable) }
    team.describe("fr", "size", codebook([missing("x", "refused")]))
    cy = team.add_person("cy", as_analyst)
    set_free_bytes(2 << 20)
    last = team.record(team.fill_disk() - 1)
    expect times_until_full(n => team.indulge(habit, n)) > 0

    // No other removal may use what's left, though one that isn't allowed is told so as usual.
    for place in [last, codes, unused] {
      expect cy.delete(place).status() == 403 and coordinator.delete(place).status() == 507
    }

    expect team.give_role("ann_fr", as_partner("pl")) == 204
      and coordinator.delete(team.person("ann_fr")).status() == 204
    expect cy.delete(team.person("cy")).status() == 204 and cy.post("/logout", "").status() == 204

    set_free_bytes(24 << 20)
    for place in [last, codes, unused] { expect coordinator.delete(place).status() == 204 }
    expect log_in("ann").status() == 200
  })
}
