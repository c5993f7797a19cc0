# Reviews

## 2027-01-07, at 3292150
**No bug found.** Two gaps that README.md names could hurt an analyst, and are for the owner to decide.

### For the owner
Both come from NOTES.md's open question, and show more of its price. In each, `crop` has wheat, barley and oats, and fr has a code for each, used by 600, 300 and 100 records.

**1. With `rare`, the reply can blame a site whose removal gains nothing.** pl has `1` wheat (500 records) and `2` barley + oats (500). uk has `w` wheat (39) and `z` barley + oats (1).
- All three sites at `rare=1` give two categories, and set uk's `z` aside. `costliest` is pl alone, with a `gained_without` of 1, and `code_costs` says the same of pl's `2`. uk's costs are 0.
- Drop pl, or add `aside=pl:crop:2`, and there are still two categories, since `z` comes back. The analyst has given up 1,000 records or 500 answers for nothing, and is now told that uk is the costliest.
- SPEC.md promises to show which site's codes cost the most. Without `rare`, such sites tie, and each has a `gained_without` of 0. README.md warns that the gain may be less, but the reply doesn't show when.

**2. One record at a small site can defeat `rare`, at any value.** uk has just begun, and its only record has the code `z`, for all three crops.
- For fr and uk, the ticket makes `z` rare from `rare=0.1`, since 1 of 1,001 records uses it, and so gives three categories. The program gives one, and an empty `set_aside`, even at `rare=100`. `z` is in `code_costs`, and has to be named.
- Raising `rare` can give up the common codes first. Let uk's `z` be wheat + barley, used by 1 of its 5 records, and give fr 150 more records with `X`, barley + oats. `rare=20` sets those 150 answers aside and keeps the one, which only goes from `rare=20.01`.
- The ticket's own 12 sites, with 15 of each one's 1,000 records in "other crops", need `rare=1.51`. By the ticket, `rare=0.13` would do.

### What I tried
All of it was against the built server.
- **The pool.** I sent 5,377 pools on 360 random surveys, with empty sites, overlapping codes, open bands and codes such as `a:b` and NUL. A separate model, written from README.md and NOTES.md, agreed on the categories, lines, counts, bounds, `set_aside`, each variable's costs and `code_costs`. Each reply equaled the one for naming its `set_aside`, and dropping a site never coarsened one. README.md's examples give what it shows.
- **Odd input.** Band ends at and past their limits, mistyped and repeated JSON fields, bad UTF-8, and odd spellings of `rare`, `aside` and account names were each read rightly or refused.
- **Strangers and repeats.** I tried each role and an outsider on a site's records, codes and people, wrong join keys, a repeated batch, and two coordinators who remove each other at once.
- **Restarts.** Four kills during concurrent batches and pools lost no accepted record, and no pool saw half a batch. A new order of categories or codes, a logout and a cursor each outlasted a restart. A journal cut short and a second server on the same data were refused.
- **Size.** 50 sites of 1,000 long codes, 10 variables and 197,000 records took 3 to 7 s, with or without `rare`. Three such pools at once were all answered, and the server peaked at 5 GB. 16 MB batches took under a second.

Two oddities do little harm. A `from` that isn't a real cursor gives a site's first page of records, and not a 400. An outsider who sends a malformed `site` to the pool gets 400 and not 404, but gets the same for a survey that doesn't exist.

## 2027-01-07, at ac8be8d
**One bug found.**

### On a full disk, a coordinator can't take anyone's access away
**Input.** ann coordinates a survey, bob is the partner at fr, and cy is an analyst. The data folder has 6 MB of disk. bob posts batches of 1,000 records, and then of 100, until he gets 507. That took 35,600 records with 61-character ids and no answers, and by then a batch of one is refused too. ann sends `DELETE /surveys/ID/people/bob`.

**The right answer** is 204, and then 404 for whatever bob asks of the survey. NOTES.md's rule 7 says that a coordinator can always take someone else's access away. Sites have no quota of bytes, so the partner who fills the disk may be the very one she needs to remove.

**What the program did.** It answered 507 `full`, "there's no room to save it", and did so again 35 seconds later. Making bob an analyst got 507 too, and so did cy's own leaving. Meanwhile bob could log in, list fr's records and delete them. He deleted 1,000, each with a 204, and they were still gone after a restart. So there was room to save his changes, but not hers, and her removal still got 507 after them.

I saw this three times. Removal works once space is freed, or if only a large batch has been refused and some room is left. It also worked once after a restart.

The small disk was emulated. I ran the built server under a ptrace wrapper that failed, with ENOSPC, each write that needed new blocks beyond the 6 MB. A scene's `set_disk_fault(:full)` and `prlimit --fsize` don't show the same thing, since they fail logins and logouts as well.

### What I tried
The last review took the pool's answers, so I looked at running out of room, at changes that overlap, and at the rest of the routes.
- **Full memory.** With `STET_MEMORY` at 300M and 600M, batches got 507, the server restarted, and removing, demoting and leaving all worked. Removal also worked during 24 pools at once, with 1G.
- **Changes that overlap.** I edited variables, codes and records for 20 seconds, during about 13,000 pools. None got a 5xx, and the totals added up. A slow upload got 404 when its sender was removed midway, and 401 after a logout. Paging through 902 records while deleting them was right.
- **Storage.** Kills after rewriting 190,000 records lost nothing, though two came while the journal was being rewritten. A data folder behind a link works. With the folder replaced under the running server, a write got 503, and nothing that was accepted was lost.
- **Odd input.** I gave a role to 33 odd account names, with dots, `%2F`, mixed case and look-alike letters, and removed it. I also tried odd JSON for roles, variables, meanings and records, sending a GET's reply back as a PUT, and gzipped, chunked and BOM-led bodies. Each was read rightly or refused.
- **Size.** With 100 of the largest categorical variables and 200,000 records of 100 answers, a batch took at most 0.7 s, removing a code about 1 s, and a restart 8 s, in 5.5 GB. slow/widest.sh and slow/heaviest.py pass. The list of 300 surveys and the quota of 100 were right.

Four oddities do little harm. `аnn` with a Cyrillic `а` is another account than `ann`, and looks the same. A removed partner who repeats an idempotency key gets the first receipt again, and nothing is saved. The batch that crossed the memory limit got 500 `unsure`, and had been saved, as its message allows. `If-Match` is ignored.

I didn't try sign-up on an address other than loopback.
