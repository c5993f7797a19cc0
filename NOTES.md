# Notes

## What must always hold
1. None of my site's codes is ever divided between two pooled categories. One that's set aside is in none of them.
2. The grouping is the finest there is: nothing is merged unless the selected sites' remaining codes force it.
3. Setting one more code aside never makes the grouping coarser, and neither does dropping a site while my `aside` list and my `rare` stay the same.
4. Every record that I selected is counted exactly once, under one category or one stated kind of missing answer for each variable.
5. An answer is set aside only where I named its code, or that code is rare. A band, or a code for a single reference category, is never rare.
6. Whether a code is rare never depends on which other sites I select, or which other codes I name, and raising `rare` never brings a code back.
7. With `rare`, my reply is just what I'd get without it, by naming each code in its `set_aside`.
8. Whatever the answers set aside really were, within their codes, no category would count more than its `counts_at_most`.
9. A record that was accepted is never lost, counted twice or left with a code that means nothing.
10. Only my site's partners and the survey's coordinators can list my site's records or learn their ids, or change them or its codes. Others in the survey see their answers only through the pool, and nobody outside it sees any of it.
11. A coordinator can always take someone else's access away, even on a full disk, within the limits that README.md gives under "On a full disk".
12. The join key never shows in a reply, a log or the saved data, and while one is set, nobody gets an account without it, by any route.

## Other rules

### Accounts and people
- A `join_key` is text, so nobody can join with a `JOIN_KEY` that isn't UTF-8. One that isn't a string, or is in a body that can't be read, counts as missing.
- A name can't be an email address (400), since the server can't check whose it is. An older account that has one can be given another role or removed where it already belongs, but can't be added to a survey (404).
- A person has one role in each survey, and a partner has one site. A survey always keeps a coordinator (409). Someone who leaves becomes an outsider, and their site's data stays.
- An outsider is answered as if the survey didn't exist. That's 404, though a malformed request may get 400.
- Someone who was removed, and repeats an earlier change with its idempotency key, may get its first reply again. Nothing is saved.
- Surveys and accounts can't be deleted. A member may start 100 surveys.
- Invited people are trusted with space, so a founder or a site has no quota of bytes, and one site may use all of a survey's 200,000 records.

### Variables, codes and records
- A code is 1 to 64 bytes of any text, and is matched exactly. The keys of sites, variables, categories and records are 1 to 64 ASCII letters, digits, `_`, `-` or `.`, and don't begin with `.`. Case matters in both.
- A site's codes may overlap each other, and needn't cover every category or number.
- A band's ends have at most 6 decimal places and are within ±10¹², and others are refused, never rounded. Units aren't converted.
- A site may correct what a code means, and that applies to the records it has already sent. It can't remove a code that a record uses (409).
- A coordinator may add, relabel and reorder categories. Removing one that a code covers, or changing the kind or unit that a code relies on, gets 409. Existing codes don't cover a new category until their sites say so.
- A variable can't be deleted while it has codes, nor a site while it has codes, records or partners (409).
- An unknown code or a repeated id refuses the whole batch (400). A record with no answers is accepted, and counted as missing.

### The pool
- Small counts aren't hidden, so a line of the table can show one farm's answers, without its id.
- Without `rare`, a code that no record uses still merges categories, so the grouping depends on the codebooks and the `aside` list alone.
- A reference category that no remaining code covers is listed by itself, with no codes. A range of numbers that none covers is in no band, so dropping a site or setting a code aside can remove or narrow a band, though it never widens one. An answer that's set aside and lies in no band is in no `counts_at_most`.
- Bands that only touch aren't merged.
- A selection has to name at least one site and one variable, and none twice (400).
- `rare` may have leading zeros.
- An `aside` is malformed if its site or variable couldn't be a key, or its code couldn't be a code, as when it's empty, over 64 bytes or not UTF-8.
- A query with several faults is refused for the first of these: a `site` or `variable` that couldn't be a key (400), an outsider (404), an unknown parameter, a bad `rare`, the first malformed `aside`, too few, too many or repeated sites or variables (all 400), and then an unknown site, the first `aside` that names nothing, and an unknown variable (all 404).
