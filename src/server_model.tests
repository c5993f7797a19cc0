// Compares the server with a plain model, on generated changes to codes and records.
import server/scenarios { kill, start }
import ./bodies { code, codebook }
import ./farm_survey { crop, define_variables }
import ./teams { Team, new_team, with_server }

with scenarios

// A plain model of two sites' crop codes and records. It has few values of each thing, so that
// generated actions often meet.
type Site = fr | pl
type Farm = a | b | c
type Answer = wheat | barley | oats | unsaid | blank

// Both codebooks have `wheat` and `barley`, but the coarse one's `barley` covers oats too.
type Book = fine | coarse

fn Book.codes(self) -> List<(Answer, Text)> {
  wheat = (Answer.wheat, copy `{"categories":["wheat"]}`)
  match self {
    :fine => [wheat, (:barley, `{"categories":["barley"]}`), (:oats, `{"categories":["oats"]}`)]
    :coarse => [
      wheat,
      (:barley, `{"categories":["barley","oats"]}`),
      (:unsaid, `{"missing":"refused"}`),
    ]
  }
}

fn can_say(book: Book?, answer: Answer) -> Bool {
  answer is :blank or (book is some(own) and own.codes().any(each => each.0 == answer))
}

fn Answer.as_json(self) -> Text {
  if self is :blank { "\{}" } else { "\{\"crop\":\"{@name}\"}" }
}

fn records_json(records: [(Farm, Answer)]) -> Text {
  "\{{records.map(((farm, answer)) => "\"{farm.name}\":{answer.as_json()}").join(",")}}"
}

data SiteModel { book: Book?, records: Map<Farm, Answer> = Map() }
type Action = describe(Site, Book?) | submit(Site, Map<Farm, Answer>) | remove(Site, Farm) | crash
type Actions = List<Action> where it.size <= 12

// Takes the action in both the server and the model, which says what the status has to be.
fn Team.act(self, action: Action, edit model: List<SiteModel>) {
  partners = [@french, @polish]
  match action {
    :describe(site, book) => {
      (partner, url) = (partners[Int(site)], "{@path}/sites/{site.name}/codes/crop")
      edit own = model[Int(site)]
      reply = if book is some(new) {
        partner.put(url, codebook(new.codes().map(((name, means)) => code(name.name, means))))
      } else {
        partner.delete(url)
      }

      strands_a_record = own.records.any((_, answer) => not can_say(book, answer))
      expect reply.status()
        == if strands_a_record { 409 } else if (book else own.book) is none { 404 } else { 204 }
      if not strands_a_record { own.book = book }
    }
    :submit(site, answers) => {
      edit own = model[Int(site)]
      body = "\{\"records\":{records_json(answers.map((farm, answer) => (farm, answer)))}}"
      reply = partners[Int(site)].post("{@path}/sites/{site.name}/records", body)
      is_good = not answers.is_empty() and answers.all((_, answer) => can_say(own.book, answer))
      expect reply.status() == if is_good { 200 } else { 400 }
      if not is_good { return }
      expect reply.int_at("replaced") == answers.count((farm, _) => own.records.has(farm))
      expect reply.int_at("added") == answers.count((farm, _) => not own.records.has(farm))
      for farm, answer in answers { own.records[farm] = answer }
    }
    :remove(site, farm) => {
      reply = partners[Int(site)].delete("{@path}/sites/{site.name}/records/{farm.name}")
      was_there = model[Int(site)].records.swap_remove(farm) is not none
      expect reply.status() == if was_there { 204 } else { 404 }
    }
    :crash => {
      kill()
      start([])
    }
  }
}

fn Team.expect_pool_of(self, sites: [Site], model: [SiteModel]) {
  query = sites.map(site => "&site={site.name}").join("")
  pooled = @analyst.get("{@path}/pool?variable=crop{query}")
  chosen = sites.map(site => model[Int(site)])
  [wheat, barley, oats, unsaid, blank] = Answer.all.map(
    answer => chosen.sum(own => own.records.values().count(each => each == answer))
  ) else panic("there are five answers")
  uncollected = chosen.filter(own => own.book is none).sum(own => own.records.size)

  expect pooled.json_at("variables.0.counts")
    == if chosen.any(own => own.book == :coarse) {
      "[{wheat},{barley + oats},0]"
    } else {
      "[{wheat},{barley},{oats},0]"
    }

  expect pooled.int_at("variables.0.missing.refused") == unsaid
  expect pooled.int_at("variables.0.missing.not_answered") == blank - uncollected
  expect pooled.int_at("variables.0.missing.not_collected") == uncollected
  expect pooled.int_at("records") == chosen.sum(own => own.records.size)
}

// The proofs would hold of a server that refused everything, so this also says what's accepted.
test "the server agrees with a plain model" (books: [Book; 2], actions: Actions) {
  set_time_limit(5m)
  with_server(() => {
    team = new_team("ann")
    define_variables(team)
    var model = List.filled(2, SiteModel { book: none })
    for site in Site.all { team.act(:describe(site, books[Int(site)]), edit model) }
    for action in actions {
      team.act(action, edit model)
      team.expect_pool_of(Site.all, model)
      for site in Site.all {
        team.expect_pool_of([site], model)
        saved = Farm.all.filter_map(farm => (farm, try model[Int(site)].records.get(farm)))
        expect team.coordinator.get("{team.path}/sites/{site.name}/records").json_at("records")
          == records_json(saved)
      }
    }
  })
}
