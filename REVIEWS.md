# Reviews

## 2027-01-07, at 3292150
**No bug found.** Two gaps that README.md names could hurt an analyst, and are for the owner to decide.

### For the owner
Both come from NOTES.md's open question, and show more of its price. In each, `crop` has wheat, barley and oats, and fr has a code for each, used by 600, 300 and 100 records.

**1. With `rare`, the reply can blame a site whose removal gains nothing.** pl has `1` wheat (500 records) and `2` barley + oats (500). uk has `w` wheat (39) and `z` barley + oats (1).
- All three sites at `rare=1` give two categories, and set uk's `z` aside. `costliest` is pl alone, with a `gained_without` of 1, and `code_costs` says the same of pl's `2`. uk's costs are 0.
- Drop pl, or add `aside=pl:crop:2`, and there are still two categories, since `z` comes back. The analyst has given up 1,000 records or 500 answers for nothing, and is now told that uk is the costliest.
- SPEC.md promises to show which site's codes cost the most. Without `rare`, such sites tie, and each has a `gained_without` of 0. README.md warns that the gain may be less, but the reply doesn't show when.

**2. One record at a small site can defeat `rare`, at any value.** uk has just begun, and its only record has the code `z`, for all three crops.
- For fr and uk, the ticket makes `z` rare from `rare=0.1`, since 1 of 1,001 records uses it, and so gives three categories. The program gives one, and an empty `set_aside`, even at `rare=100`. `z` is in `code_costs`, and has to be named.
- Raising `rare` can give up the common codes first. Let uk's `z` be wheat + barley, used by 1 of its 5 records, and give fr 150 more records with `X`, barley + oats. `rare=20` sets those 150 answers aside and keeps the one, which only goes from `rare=20.01`.
- The ticket's own 12 sites, with 15 of each one's 1,000 records in "other crops", need `rare=1.51`. By the ticket, `rare=0.13` would do.

### What I tried
All of it was against the built server.
- **The pool.** I sent 5,377 pools on 360 random surveys, with empty sites, overlapping codes, open bands and codes such as `a:b` and NUL. A separate model, written from README.md and NOTES.md, agreed on the categories, lines, counts, bounds, `set_aside`, each variable's costs and `code_costs`. Each reply equaled the one for naming its `set_aside`, and dropping a site never coarsened one. README.md's examples give what it shows.
- **Odd input.** Band ends at and past their limits, mistyped and repeated JSON fields, bad UTF-8, and odd spellings of `rare`, `aside` and account names were each read rightly or refused.
- **Strangers and repeats.** I tried each role and an outsider on a site's records, codes and people, wrong join keys, a repeated batch, and two coordinators who remove each other at once.
- **Restarts.** Four kills during concurrent batches and pools lost no accepted record, and no pool saw half a batch. A new order of categories or codes, a logout and a cursor each outlasted a restart. A journal cut short and a second server on the same data were refused.
- **Size.** 50 sites of 1,000 long codes, 10 variables and 197,000 records took 3 to 7 s, with or without `rare`. Three such pools at once were all answered, and the server peaked at 5 GB. 16 MB batches took under a second.

Two oddities do little harm. A `from` that isn't a real cursor gives a site's first page of records, and not a 400. An outsider who sends a malformed `site` to the pool gets 400 and not 404, but gets the same for a survey that doesn't exist.
