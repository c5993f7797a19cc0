# Shared Survey Codebook

This is an HTTP service for research partners who each code their survey answers differently, and want to count them in one table.

A coordinator defines fine reference categories, such as wheat, barley and oats. Each site says which of those its own codes cover, or which range of numbers, and submits its records. An analyst then picks sites and variables. The service finds the finest categories that they all share, returns the pooled table, and says which sites and codes cost the most detail.

This page starts with an example. After that come [what's proved and what's only tested](#whats-proved-and-whats-only-tested), the [reference](#reference), and [running it for others](#running-it-for-others).

## Your first pooled table
Build the server and start it. It listens on 127.0.0.1:8080, and saves its data in data/.

    stet build
    tmp/main

In this survey, France tells barley from oats, and Poland doesn't. One coordinator does everything. Paste this into another terminal, which needs bash, Python 3, and curl 7.82 or later:

```sh
url=http://127.0.0.1:8080
field() { python3 -c "import json, sys; print(json.load(sys.stdin)['$1'])"; }
token=$(curl -s $url/join --json '{"name": "ann", "password": "a long password"}' | field token)
api() { curl -s -X "$1" "$url$2" -H "Authorization: Bearer $token" ${3:+--json} ${3:+"$3"}; }
survey=/surveys/$(api POST /surveys '{"title": "Farms 2027"}' | field id)

api PUT $survey/variables/crop '{"kind": "categorical", "label": "Main crop",
  "categories": {"wheat": "Wheat", "barley": "Barley", "oats": "Oats"}}'
api PUT $survey/sites/fr '{"label": "France"}'
api PUT $survey/sites/pl '{"label": "Poland"}'

api PUT $survey/sites/fr/codes/crop '{"codes": {
  "B": {"label": "Blé", "means": {"categories": ["wheat"]}},
  "O": {"label": "Orge", "means": {"categories": ["barley"]}},
  "A": {"label": "Avoine", "means": {"categories": ["oats"]}},
  "-9": {"means": {"missing": "refused"}}}}'
api PUT $survey/sites/pl/codes/crop '{"codes": {
  "1": {"means": {"categories": ["wheat"]}},
  "2": {"means": {"categories": ["barley", "oats"]}}}}'

api POST $survey/sites/fr/records '{"records": {
  "f1": {"crop": "O"}, "f2": {"crop": "A"}, "f3": {"crop": "-9"}}}'
api POST $survey/sites/pl/records '{"records": {"p1": {"crop": "1"}, "p2": {"crop": "2"}}}'

api GET "$survey/pool?site=fr&site=pl&variable=crop"
```

Each batch of records gets a receipt, and the last request gets the pooled table, which is laid out here for reading:

```json
{
  "records": 5,
  "by_site": {"fr": 3, "pl": 2},
  "variables": [{
    "variable": "crop",
    "label": "Main crop",
    "categories": [
      {"label": "Wheat", "reference": ["wheat"], "codes": {"fr": ["B"], "pl": ["1"]}},
      {"label": "Barley + Oats", "reference": ["barley", "oats"], "codes": {"fr": ["O", "A"], "pl": ["2"]}}
    ],
    "counts": [1, 3],
    "counts_at_most": [1, 3],
    "missing": {"refused": 1, "dont_know": 0, "not_applicable": 0, "not_answered": 0, "not_collected": 0, "set_aside": 0},
    "set_aside": {},
    "costs": [
      {"site": "pl", "gained_without": 1, "merged_alone": 1, "splits": [{"category": 1, "into": 2, "codes": ["2"]}]},
      {"site": "fr", "gained_without": 0, "merged_alone": 0, "splits": []}
    ],
    "code_costs": [
      {"site": "pl", "code": "2", "category": 1, "records": 1, "gained_without": 1, "merged_alone": 1}
    ],
    "merging_codes": 1
  }],
  "table": [
    {"answers": [0], "records": 1, "by_site": {"pl": 1}},
    {"answers": [1], "records": 3, "by_site": {"fr": 2, "pl": 1}},
    {"answers": ["refused"], "records": 1, "by_site": {"fr": 1}}
  ],
  "costs": [
    {"site": "pl", "gained_without": 1, "merged_alone": 1},
    {"site": "fr", "gained_without": 0, "merged_alone": 0}
  ],
  "costliest": ["pl"]
}
```

One farm grows wheat, three grow barley or oats, and one refused to say. Barley and oats have to share a category, since Poland's code `2` covers both, and so `costliest` names Poland.

### From `code_costs` to a finer table
The first of `code_costs` says that Poland's code `2` costs a category, and that only one record uses it. So set that code aside, and keep the rest of Poland's:

```sh
api GET "$survey/pool?site=fr&site=pl&variable=crop&aside=pl:crop:2"
```

The categories are now Wheat, Barley and Oats, and the variable's entry includes these:

```json
{
  "counts": [1, 1, 1],
  "counts_at_most": [1, 2, 2],
  "missing": {"refused": 1, "dont_know": 0, "not_applicable": 0, "not_answered": 0, "not_collected": 0, "set_aside": 1},
  "set_aside": {"pl": {"2": 1}},
  "code_costs": [],
  "merging_codes": 0
}
```

So one or two farms grow barley, and one or two grow oats. If `code_costs` still had a code that's worth setting aside, you'd add another `aside` and pool again.

### All the rare codes at once
Say that Poland sends 48 more wheat farms, so that only 1 of its 50 records has the code `2`. `rare=3` sets aside the codes for several categories that less than 3% of their own site's records use, without your naming them:

```sh
more=$(seq -f '"w%g": {"crop": "1"}' -s , 48)
api POST $survey/sites/pl/records "{\"records\": {$more}}"
api GET "$survey/pool?site=fr&site=pl&variable=crop&rare=3"
```

The reply is the same as for `aside=pl:crop:2`, and includes these:

```json
{
  "counts": [49, 1, 1],
  "counts_at_most": [49, 2, 2],
  "set_aside": {"pl": {"2": 1}}
}
```

### Numbers, and more than one variable
A numeric variable's codes are bands. Say that France records farm size, and Poland doesn't:

```sh
api PUT $survey/variables/size '{"kind": "numeric", "label": "Farm size", "unit": "ha"}'
api PUT $survey/sites/fr/codes/size '{"codes": {
  "S": {"means": {"band": {"below": 20}}},
  "L": {"means": {"band": {"from": 20}}}}}'
api POST $survey/sites/fr/records '{"records": {
  "f1": {"crop": "O", "size": "L"}, "f2": {"crop": "A", "size": "L"}}}'
api GET "$survey/pool?site=fr&site=pl&variable=crop&variable=size"
```

The categories for `size` are "under 20 ha" and "20 ha or more". Each line of the table now has a crop and a size:

```json
{
  "table": [
    {"answers": [0, "not_collected"], "records": 49, "by_site": {"pl": 49}},
    {"answers": [1, 1], "records": 2, "by_site": {"fr": 2}},
    {"answers": [1, "not_collected"], "records": 1, "by_site": {"pl": 1}},
    {"answers": ["refused", "not_answered"], "records": 1, "by_site": {"fr": 1}}
  ]
}
```

## What's proved, and what's only tested
It's proved that the pooled table divides no code, merges nothing without need, counts every record once, and never gets coarser when you drop a site. Reading your request, writing the reply, each code's cost, and surviving a crash or a full disk are only tested. The lists below give the details.

A proof covers every input, while a test covers only the inputs that it tries. `stet prove` checks the proofs, and `stet test --scripts` runs the tests. The proofs trust the sign-in library and the store. They say that an answer is right if you get one, and not that you'll get one.

### Proved, for every input
**The pooled table** (src/selection.stet, src/pool.stet, src/grouping.stet, src/rarity_promises.stet, src/never_coarser.stet)
- The table is made from the saved variables, and from the codes and records of just the selected sites, with each record read once.
- A code is set aside just if you name it or it's rare, unless it already means a missing answer. So a band, or a code for a single category, is set aside only where you name it.
- Whether a code is rare doesn't depend on which other sites you select, or which other codes you name.
- Raising `rare` never brings a code back.
- No remaining code is divided between two categories. A remaining code is one that isn't set aside and doesn't mean a missing answer.
- The categories don't overlap, and leave out no reference category. Each lists just the remaining codes that lie in it.
- Nothing is merged unless the remaining codes force it.
- Naming another code or dropping a site never makes the grouping coarser, if the rest of the request stays the same.
- Every record belongs on exactly one line, going by what its codes mean and which are set aside. Each line counts just those records, in all and for each site. So does each category and each kind of missing answer, and the totals add up.
- `set_aside` has just the codes that are set aside, each with its number of records.
- `counts_at_most` adds just the records set aside that could belong in each category. Whatever those answers really were, within their codes, no category would count more. It doesn't allow for refusals or other missing answers.
- A site's `splits` are just the categories in which the other sites' codes would fall into two or more pieces without it. Each has its number of pieces, and the site's codes in it.
- A site's `gained_without` and `merged_alone` are exact, and the totals add them up. `costliest` has just the sites that cost something and that no other exceeds.

These proofs begin once the request's parameters have been read, and stop before the reply is written as JSON. They don't cover `code_costs` or `merging_codes`.

**Saved data** (src/validity.stet, src/record_table.stet)
- After any change that's saved, by any route, every code still fits its variable, every answer is still one of its site's codes, and every row still belongs to the survey in its key. The first two hold because of the checks below. What's proved is that those checks, which look only at what changed, are enough.
- On such data, the pool never panics over a code or an answer that has no meaning. Its other guards, such as those on indexes and sums, aren't proved to pass, and it can run out of time or memory.
- Saving a batch stores each record as it's given, and changes no other. Removing a record removes only that one.

**Access** (src/access.stet, src/record_table.stet)
- A route can only open a survey's variables, codes and records for someone who has a role in it. That doesn't cover its title, sites and people, or which variables and codes exist. Hiding those is only tested.
- A route can only list, save or remove a site's records for a coordinator or one of that site's partners, and each record in a list has one of that site's ids. A list's answers, `total` and `next` are only tested.
- The only other way that a route can read records is the pool's, which gives their answers without their ids, and has no refusal.

The last two rest on the table's being private to the state module, so a function that's added there needs claims of its own. They say nothing of timing. Everyone in a survey can learn how many records a site has, and their answers, from the pool.

**Sign-up** (src/admission.stet, src/main.stet)
- An account is only made by `POST /join`, after that request has passed the check for sign-up. package.stet bars the library's other ways to make one, by name.
- With a key, that check passes just when the key that it's given has the same SHA-256 hash. It always fails if sign-up is closed, and never if it's open.

Reading `JOIN_KEY`, `HOST` and the request's key for that check is only tested.

### Checked on every change
A change isn't saved unless all of these hold. Its author may make it. New codes fit their variables, and new answers are among their site's codes. Nothing is removed or redefined while a code, a record or a partner relies on it. The survey keeps a coordinator, and stays within its limits. The server also makes sure, each time, that these checks saw every changed row.

### Only tested
- A good request is accepted, and a bad one gets the right status and not a 500. Generated changes to codes and records are compared with a plain model, and a search sends thousands of other requests.
- `code_costs` and `merging_codes` are right. On generated codebooks they're compared with a slow model, and each gain with really setting that code aside.
- Dropping a site or naming a code in your next request, with the same `rare`, gains just its `gained_without`. That's tried on generated surveys.
- The reply with `rare` is the one that you'd get by naming each code in its `set_aside`.
- The pool reads and checks `rare` and each `aside`, refuses other parameters, and reports the same one of any two faults.
- Requests are read and JSON is written correctly. That includes the categories' labels, the order of the categories, the lines and each variable's costs, and that `set_aside` leaves out a site with none.
- No reply or refusal to an analyst or another site's partner depends on a site's record ids. The pooled table doesn't depend on the order that the ids put the records in.
- An outsider can't tell what a survey has. One test tries every route as another survey's people. It notes three kinds of request that it can't make up, which src/access.tests sends by hand. Another test sends each route an outsider's guesses at the names in a survey.
- A bad `JOIN_KEY` stops the server before it writes anything, a refused sign-up doesn't tell which names are taken, and accounts outlast a change of key.
- The join key isn't in a reply, the log or the saved data. The server keeps only its hash, in memory. Someone who types the key as a name or a label still has it saved like any other.
- Whoever can sign up can be given a role by their name, and lose it.
- A table at the limits fits in the time and memory that it's allowed (test/largest.py, slow/heaviest.py).
- Access can be taken away on a full disk, even after deletions, sign-ups or logins have used all the room that they may, and that outlasts a crash (src/full_disk.tests).
- An accepted batch survives a crash, a power loss or a disk fault, and a retry counts nothing twice.

The groupings, the counts, their bounds and the costs are also compared with slow models, on generated codebooks.

## Reference

### Routes
`POST /join` and `POST /login` take a `name` and a `password`, and return a `token` to send as a bearer token. Joining also takes the `join_key`, if the server has one. `POST /logout` ends the token that it's sent with. `GET /healthz` needs no token, and gets 200 while the server is up. `POST /surveys` starts a survey with you as its coordinator, and `GET /surveys` lists yours. The rest are under `/surveys/ID`:

| Route | For | Who may |
|-|-|-|
| `GET` | Its title, sites and people | Anyone in the survey |
| `PUT`, `DELETE /people/NAME` | An account's role: `{"role": "coordinator"}`, `{"role": "analyst"}` or `{"role": "partner", "site": "fr"}` | Coordinators. Anyone may remove themselves |
| `PUT`, `DELETE /sites/SITE` | A site | Coordinators |
| `PUT`, `DELETE /variables/VARIABLE` | A variable | Coordinators |
| `GET /variables`, `/variables/VARIABLE` | The variables | Anyone in the survey |
| `PUT`, `DELETE /sites/SITE/codes/VARIABLE` | All of a site's codes for a variable | Its partners, and coordinators |
| `GET /sites/SITE/codes/VARIABLE` | The same | Anyone in the survey |
| `POST`, `GET /sites/SITE/records` | A batch of records by id, or a page of them | Its partners, and coordinators |
| `DELETE /sites/SITE/records/RECORD` | One record | Its partners, and coordinators |
| `GET /pool?site=…&variable=…&aside=…&rare=…` | The pooled table | Anyone in the survey |

A band includes its `from` and not its `below`, is in the variable's unit, and is open at an end that's left out. A record replaces the one with the same id at its site. A batch is saved whole or not at all. If a list has a `next`, pass it as `?from=` to get the rest. A `from` that isn't one of that list's `next` values gives the first page. An error has an `error` code, a `message`, and often the `field` at fault.

A survey may have 50 sites, 100 variables, 500 people and 200,000 records. A variable may have 1,000 categories, and a site 1,000 codes for it, which name at most 10,000 categories between them. A batch has 1 to 1,000 records in at most 16 MiB of JSON, and a table has at most 10 variables.

### Reading the pooled table
- **`table`** has a line for each combination of answers that occurs. `answers` follows the order of `variables`, and each is a position in that variable's `categories`, from 0, or a kind of missing answer.
- **A category** has its `reference` categories or its `band`, and each site's `codes` in it. A site that isn't in `codes` has no way to report that category, so its lack of records there isn't a finding.
- **Missing answers** are `refused`, `dont_know` or `not_applicable` if the site's code says so, `not_answered` if the record leaves the variable out, `not_collected` if the site has no codes for it, and `set_aside` if you named its code or that code is rare.
- **`set_aside`** has each code that's set aside, by site, with its number of records, even if that's 0.
- **`counts_at_most`** is each category's count, plus the records set aside whose code shares a reference category or a number with it. One record can raise several of these, so they aren't to be added up. Other missing answers add nothing.
- **`gained_without`** is how many more categories the other sites' codes would fall into if this site were dropped. `splits` says which categories would come apart, and this site's codes in them.
- **`merged_alone`** is how many distinctions the site's codes erase by themselves, among the reference categories or the edges of the selected sites' bands.
- **`costliest`** goes by `gained_without` and then `merged_alone`, each added up over the variables. It has every site that ties, and is empty if no site costs anything.
- **`code_costs`** has the remaining codes that merge something, each with the position of its `category` and the number of `records` that use it. Its `merged_alone` is the number of different reference categories that it covers less one, or of the remaining bands' edges strictly inside it. Its `gained_without` is how many more categories the other codes would fall into if it were set aside too. The order is highest `gained_without`, highest `merged_alone`, fewest `records`, and then your order of sites and each site's order of codes. Only the first 500 are given, and `merging_codes` counts them all.

**Sites with the same coarse code hide each other.** Dropping one of them gains nothing while another still merges the same categories, so `costliest` can name a site that merges far less. To spot that, look in a variable's `costs` for two or more sites whose `merged_alone` is well above their `gained_without`, and in its `categories` for a wide one that each of them covers with a single code. Then pool again with only one of those sites. If they were hiding each other, its `gained_without` goes up.

Codes hide each other in the same way. If twelve sites each have an "other crops" code, each may have a `gained_without` of 0, and the table only gets finer once all twelve are set aside. Look in `code_costs` for those with a high `merged_alone` and few `records`, or use `rare`.

### Setting codes aside
`aside=SITE:VARIABLE:CODE` names one code, which is everything after the second colon. Percent-encode it, as in `aside=uk:crop:z:%20other`, and write `%2B` for a `+`. `aside=SITE:VARIABLE` names all that site's codes for the variable, if it has any. Anyone who may pool may send any number of them, and nothing is saved.

In that reply, a named code counts as the missing answer `set_aside`. It merges nothing and costs nothing, and its records stay in the table with their other answers. A code that already means a missing answer keeps its own kind.

An `aside` for a site or variable that isn't selected changes nothing, so one list serves many selections. But each is checked: a malformed one gets 400, and one whose site, variable or code doesn't exist gets 404. Both have the `field` `aside`, and quote it in their message. Any parameter but `site`, `variable`, `aside` and `rare` gets 400, with its name as the `field`.

**An address has to fit in 32 KiB** (32,768 bytes), together with the rest of the request's first line and its headers, or it gets 414 or 431. With ordinary headers that leaves about 32,000 bytes, or some 1,800 parameters like `aside=pl:crop:99`. A proxy may allow less.

### Rare codes
`rare=PERCENT` is from 0 to 100, with at most two decimal places, as in `3` or `0.25`. Any other value, or a second one, gets 400 with the `field` `rare`. A code is rare if it covers two or more different reference categories, and less than that percentage of its own site's records use it, counting those with missing answers. One that no record uses is rare for any value but 0, even at a site with no records. Bands, codes for a single category and codes for missing answers never are. In each selected variable, a rare code is treated as if you'd named it, along with any that you did name.

The other sites that you select and the other codes that you name make no difference. So if twelve sites of 1,000 records each have an "other crops" code that 15 use, `rare=2` sets all twelve aside, and `rare=1` sets none.

**A small site's coarse code may stay, even at `rare=100`, until you name it.** If a site's only record has a code for every crop, then all of its records use that code, and it merges those crops however large the other sites are. You'll find it in `code_costs`.

## Running it for others
`HOST` and `PORT` set where the server listens, `DATA` sets the folder for its data, and `HOSTS` lists the names that it answers to.

### Who may sign up
Set `JOIN_KEY` to a secret of 16 to 200 bytes, and hand it to the people you invite. If it's any other size, even empty, the server doesn't start, and leaves its data untouched. Wrong guesses aren't limited, so choose a random key, as with `openssl rand -hex 16`.

`POST /join` then needs a `join_key` beside `name` and `password`, which has to match exactly. A missing or wrong one gets 403 `bad_join_key`, before its name or password is looked at.

With no key, anyone who can reach the server may sign up if it listens on a loopback address, and any `join_key` is ignored. On any other address it runs, but sign-up gets 403 `sign_up_closed`. **A server behind a proxy needs a key too,** since it may listen on 127.0.0.1 while the proxy brings it strangers.

The key only makes an account. A coordinator still has to give that account a role in their survey. To set, change or remove the key, restart the server. Existing accounts, tokens and roles go on working, so changing a key that has leaked doesn't shut out those who have already used it.

### Memory and time
All data is kept in memory, and 200,000 records of 100 answers each need up to about 5 GB. A table at the limits takes 5 to 14 seconds, and up to about 3 GB more while it's made. If the server hasn't that much to spare, or too many are asked for at once, it answers 507, 503 or 504. Removing a code reads all of the site's records, and at the limits other changes wait about a second for it.

### On a full disk
Removing someone and leaving still work, and so does a change of role that takes something away: from coordinator to any other role, or from partner to analyst or to another site. Any other change may get 507, and then saves nothing.

Those changes are saved in a reserve of about 1.3 MB. Deletions, sign-ups and logins use it too, but get 507 early enough to leave some: after about 1,200 deleted records, or 300 sign-ups, or 550 logins. Deleting records frees no space on a full disk, so give the disk more. Until you do, these limits remain:
- **A small disk has no reserve.** It's only made once the disk has about 21 MB free. Without it, any change may get 507.
- **The reserve can run out.** Each change of people saves its survey's sites and people again. So there's room for about 2,000 of them in a survey of a few people, but only about 9 at 500 people and 50 sites, and half as many after those logins. All surveys share that room. Logouts and keeping track of sessions use a little of it, and many hundreds of logins or deletions at the same instant can use all of it.
- **A coordinator may not be able to log in.** Everyone's logins share the same room, so once a partner has logged in until he gets 507, the coordinator's login gets 507 too. She can then only remove him with a token that she already has.
- **Take access away before you restart.** What was saved outlasts a crash, but after a stop of any kind the store may need to copy its journal. Then every change gets 507 until there's as much free space as the data takes, and the log says how much that is.
