// The only ways to the records, whose table is private because even its keys are. Each function is
// for those who work at the site, except `rows_to_pool`, which gives no ids.
part of state

pub type Batch = Map<Key, Answers> where 1 <= it.size <= 1_000, "must have 1 to 1,000 records"
pub data RecordPage is Json { total: Int, records: Map<Text, Answers>, next: Text? }

pub fn State.record_page(self, viewer: Viewer, site: Str, from: Str) -> RecordPage {
  proved require access.may_handle_records(self, viewer, site)

  // It has no other site's records, whatever the cursor is.
  claim every id, _ in result.records { @records.row((viewer.survey_id(), site, id)) is not none }

  // A proof learns nothing of a page whose closure could panic, so that's left until afterward.
  prefix = (viewer.survey_id(), site)
  page = @records.all()
    .under(prefix)
    .page(from, 200, (key, stored) => (key.2, copy viewer.try_open(stored)))
  RecordPage {
    total: @records.count_under(prefix),
    records: Map.of(page.items, ((id, answers)) => (id, answers else access.misfiled())),
    next: page.next,
  }
}

// Returns how many of the records replaced one with the same id.
pub fn State.save_records(edit self, viewer: Viewer, site: Str, batch: Batch) -> Int {
  proved require access.may_handle_records(self, viewer, site)

  // Every record of the batch is saved as it was sent, and no other is changed or lost.
  claim every id, answers in batch {
    @records.row((viewer.survey_id(), site, id)) is some(stored)
      and identical(contents(stored), answers)
  }

  claim every key: (Text, Text, Text) {
    (key.0 == viewer.survey_id() and key.1 == site and any id, _ in batch { id[..] == key.2 })
      or identical(@records.row(key), (old self).records.row(key))
  }

  survey = viewer.survey_id()
  replaced = batch.count((id, _) => @records.has((survey, site, id)))
  for id, answers in batch { @records.put((survey, site, id), viewer.own(answers)) }
  replaced
}

// Returns false if there's no such record.
pub fn State.remove_record(edit self, viewer: Viewer, site: Str, id: Str) -> Bool {
  proved require access.may_handle_records(self, viewer, site)

  claim result == ((old self).records.row((viewer.survey_id(), site, id)) is not none)
  claim every other: (Text, Text, Text) {
    if other == (viewer.survey_id(), site, id) {
      @records.row(other) is none
    } else {
      identical(@records.row(other), (old self).records.row(other))
    }
  }

  key = (viewer.survey_id(), site, id)
  if not @records.has(key) { return false }
  @records.remove(key)
  true
}

// Returns each of a site's records as its codes for these variables. Anyone in the survey may pool
// them, so the records' ids are left out, and there's no refusal that could name one.
pub fn State.rows_to_pool(self, viewer: Viewer, site: Str, variables: [Key]) -> List<Row>
    fails nothing {
  claim any ids: [Text] {
    @are_rows_of(viewer.survey_id(), site, variables, ids, result)
  }

  survey = viewer.survey_id()
  spec var ids = List<Text>()
  var rows = List<Row>()
  for record in @records.all().under((survey, site)) {
    invariant ids.size == rows.size and ids.all_distinct(id => id)
    invariant every id: Text {
      ids.has(id)
        == (@records.row((survey, site, id)) is not none
          and _rest.rows_left().get((survey, site, id)) is none)
    }

    invariant every at, id in ids { @is_row_of(survey, site, variables, id, rows[at]) }

    spec ids = ids + [record.key().2]
    answers = viewer.open(record.value())
    rows.push(variables.map(variable => copy answers.get(variable)))
  }

  prove @are_rows_of(survey, site, variables, ids, rows)
  rows
}

// The row has this record's answers to these variables, and nothing else.
spec fn State.is_row_of(
  self,
  survey: Str,
  site: Str,
  variables: [Key],
  id: Text,
  row: Row,
) -> Bool {
  @records.row((survey, site, id)) is some(stored)
    and row.size == variables.size
    and every at, variable in variables { row[at] == contents(stored).get(variable) }
}

// `ids` has each of the site's records once, and `rows` has the row of each.
pub spec fn State.are_rows_of(
  self,
  survey: Str,
  site: Str,
  variables: [Key],
  ids: [Text],
  rows: [Row],
) -> Bool {
  ids.all_distinct(id => id)
    and (every id: Text {
      ids.has(id) == (@records.row((survey, site, id)) is not none)
    })
    and rows.size == ids.size
    and every at, id in ids { @is_row_of(survey, site, variables, id, rows[at]) }
}
