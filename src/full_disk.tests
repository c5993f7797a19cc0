// These tests run the real server on a disk that a partner has filled. They limit its free bytes,
// since `set_disk_fault(:full)` would also fail the writes that the store has kept room for.
import json
import tasks
import server/scenarios {
  Reply, TestClient, anonymous, as_user, kill, main_host, power_loss, start, wait,
}
import ./farm_survey { sign_up }
import ./main

with scenarios

const coordinator = `{"role":"coordinator"}`
const analyst = `{"role":"analyst"}`
const french = `{"role":"partner","site":"fr"}`
const polish = `{"role":"partner","site":"pl"}`

// A survey with the sites fr and pl. Ann coordinates it, and Bob is a partner at fr.
data Team { path: Text, ann: TestClient, bob: TestClient }

fn with_team(scene: fn(Team)) {
  scenarios.run(main.main, autostart: false, () => {
    set_free_bytes(24 << 20)
    start([])
    (ann, bob) = (sign_up("ann"), sign_up("bob"))
    path = "/surveys/{ann.post("/surveys", `{"title":"Farms"}`).text_at("id")}"
    for site in ["fr", "pl"] {
      expect ann.put("{path}/sites/{site}", `{"label":"A site"}`).status() == 204
    }

    team = Team { path, ann, bob }
    expect team.give_role("bob", french) == 204
    scene(team)
  })
}

fn set_free_bytes(bytes: Int) {
  main_host().edit_disk(disk => { disk.free_bytes = bytes })
}

fn Team.person(self, name: Str) -> Text { "{@path}/people/{name}" }
fn Team.records(self) -> Text { "{@path}/sites/fr/records" }
fn Team.record(self, n: Int) -> Text { "{@records()}/{record_id(n)}" }
fn Team.give_role(self, name: Str, role: Str) -> Int { @ann.put(@person(name), role).status() }

fn Team.add_person(self, name: Str, role: Str) -> TestClient {
  person = sign_up(name)
  expect @give_role(name, role) == 204
  person
}

fn record_id(n: Int) -> Text { "r{n.zero_pad(60)}" }

fn batch(first: Int, count: Size) -> Text {
  records = List.filled_by(count, n => "\"{record_id(first + n)}\":\{}")
  "\{\"records\":\{{records.join(",")}}}"
}

// Bob sends records until even a batch of one is refused. Returns how many were accepted.
fn Team.fill_disk(self) -> Int {
  var accepted = 0
  for count in [Size(1_000), 100, 1] {
    loop {
      status = @bob.post(@records(), batch(accepted, count)).status()
      if status == 507 { break }
      expect status == 200
      accepted += count
    }
  }

  accepted
}

test "on a full disk, people are demoted, leave and are removed, and that outlasts a kill" {
  set_time_limit(5m)
  with_team(team => {
    Team { path, ann, bob } = team
    (dee, cy) = (team.add_person("dee", coordinator), team.add_person("cy", analyst))
    (eve, fay) = (team.add_person("eve", french), team.add_person("fay", french))
    accepted = team.fill_disk()
    expect accepted > 170_000

    for (name, role) in [("eve", analyst), ("fay", polish), ("dee", analyst)] {
      expect team.give_role(name, role) == 204
    }

    expect eve.get(team.records()).status() == 403 and fay.get(team.records()).status() == 403
    expect dee.delete(team.person("bob")).status() == 403

    expect cy.delete(team.person("cy")).status() == 204 and cy.get(path).status() == 404
    expect ann.delete(team.person("ann")).status() == 409

    for n in 0..100 { expect bob.delete(team.record(n)).status() == 204 }
    expect ann.delete(team.person("bob")).status() == 204
    expect bob.get(team.records()).status() == 404 and bob.delete(team.record(100)).status() == 404
    expect ann.post(team.records(), batch(accepted, 1_000)).status() == 507

    kill()
    start([])
    people = json.decode<Map<Text, json.RawJson>>(ann.get(path).json_at("people"))
    expect Map.of_pairs(people.map((name, role) => (name, copy role.text())))
      == Map.of_pairs([("ann", coordinator), ("dee", analyst), ("eve", analyst), ("fay", polish)])
    expect team.record_ids() == List.filled_by(Size(accepted - 100), n => record_id(100 + n))
  })
}

data Page is json.Json { records: Map<Text, json.RawJson>, next: Text? }

fn Team.record_ids(self) -> List<Text> {
  var ids = List<Text>(), from = ""
  loop {
    page = json.decode<Page>(@ann.get("{@records()}?from={from}").body)
    ids.append(page.records.keys())
    from = page.next else return ids
  }
}

// Leaves only the room that the store has already taken, which is far quicker to fill.
fn Team.fill_disk_early(self) {
  set_free_bytes(0)
  _ = @fill_disk()
}

type Right = see_survey | list_fr | list_pl | remove_others

fn Team.rights_of(self, person: TestClient) -> List<Right> {
  if person.get(@path).status() == 404 { return [] }
  Right.all.filter(right => match right {
    :see_survey => true
    :list_fr => person.get(@records()).status() == 200
    :list_pl => person.get("{@path}/sites/pl/records").status() == 200
    :remove_others => person.delete(@person("nobody")).status() != 403
  })
}

// Eve already stands where Dee is to, so the server itself shows whether Dee would lose anything.
test "on a full disk, a change to someone's role is saved just if they lose a right by it" {
  set_time_limit(2m)
  roles: List<Text> = [coordinator, analyst, french, polish]
  (before, after) = (each(roles), each(roles.map(role => some(role)) + [none]))
  if after == before { return }
  is_own_doing = (before == coordinator or after is none) and each(false, true)
  with_team(team => {
    dee = team.add_person("dee", before)
    eve = if after is some(role) { team.add_person("eve", role) } else { sign_up("eve") }
    (had, wanted) = (team.rights_of(dee), team.rights_of(eve))
    loses_a_right = had.any(right => not wanted.has(right))
    team.fill_disk_early()

    (caller, place) = (if is_own_doing { dee } else { team.ann }, team.person("dee"))
    reply = if after is some(role) { caller.put(place, role) } else { caller.delete(place) }
    expect reply.status() == if loses_a_right { 204 } else { 507 }
    rights = if loses_a_right { wanted } else { had }
    expect team.rights_of(dee) == rights

    power_loss()
    set_free_bytes(24 << 20)  // The store takes no changes until it has copied its journal.
    start([])
    expect team.rights_of(dee) == rights
  })
}

fn log_in(name: Str) -> Reply {
  anonymous().post("/login", "name={name}&password={name}+password", :form)
}

// Repeats a request until it's refused, and returns how many times it worked.
fn times_until_full(send: fn(Int) -> Reply) -> Int {
  var done = 0
  loop {
    status = send(done).status()
    if status == 507 { return done }
    expect status is 200 | 204
    done += 1
  }
}

test "a partner who deletes all the records that he can on a full disk can still be removed" {
  set_time_limit(5m)
  with_team(team => {
    set_free_bytes(2 << 20)
    _ = team.fill_disk()
    expect times_until_full(n => team.bob.delete(team.record(n))) >= 1_000

    ann = as_user("ann").with_login(log_in("ann"))
    expect ann.delete(team.person("bob")).status() == 204
    expect team.bob.delete(team.record(9_000)).status() == 404
  })
}

test "once a partner has used up the logins, a coordinator needs a token that she already has" {
  set_time_limit(5m)
  with_team(team => {
    team.fill_disk_early()
    expect times_until_full(_ => log_in("bob")) >= 500
    expect log_in("ann").status() == 507
    expect team.ann.delete(team.person("bob")).status() == 204
  })
}

// The ways to use the store's reserve that anyone could repeat without end.
type Habit = deleting | deleting_many_at_once | logging_in | signing_up

fn Team.indulge(self, habit: Habit, n: Int) -> Reply {
  match habit {
    :deleting => @bob.delete(@record(n))

    // An idempotency key is saved with its change, and makes that larger.
    :deleting_many_at_once => tasks.map_index(100, i => {
      @bob.with_header("idempotency-key", record_id(100 * n + i)).delete(@record(100 * n + i))
    })[0]
    :logging_in => log_in("bob")
    :signing_up => {
      if n % 500 == 0 { wait(1h, jumps: 1) }  // An address may make 600 accounts an hour.
      anonymous().post("/join", "name=m{n}&password=a+long+password", :form)
    }
  }
}

test "whatever uses up the room on a full disk, some is left for taking access away" {
  set_time_limit(5m)
  habit = each(Habit.all)
  with_team(team => {
    Team { path, ann, bob } = team
    (unused, codes) = ("{path}/variables/herd", "{path}/sites/fr/codes/size")
    for variable in [unused, "{path}/variables/size"] {
      expect ann.put(variable, `{"kind":"numeric","label":"Size","unit":"ha"}`).status() == 204
    }

    expect bob.put(codes, `{"codes":{"x":{"means":{"missing":"refused"}}}}`).status() == 204
    cy = team.add_person("cy", analyst)
    set_free_bytes(2 << 20)
    last = team.record(team.fill_disk() - 1)
    expect times_until_full(n => team.indulge(habit, n)) > 0

    // No other removal may use what's left, though one that isn't allowed is told so as usual.
    for place in [last, codes, unused] {
      expect cy.delete(place).status() == 403 and ann.delete(place).status() == 507
    }

    expect team.give_role("bob", polish) == 204 and ann.delete(team.person("bob")).status() == 204
    expect cy.delete(team.person("cy")).status() == 204 and cy.post("/logout", "").status() == 204

    set_free_bytes(24 << 20)
    for place in [last, codes, unused] { expect ann.delete(place).status() == 204 }
    expect log_in("ann").status() == 200
  })
}
