# Reviews

## 2027-01-08, at 2c776a8
**No bug found.** Some reads are slower than README.md says, as below.

### What was tried
All of this was against the running server, on Postgres.
- 800 random campaigns, compared with a brute-force model that was written for this review. They had graces of 0 to 3,600 seconds, windows that touch, times a microsecond either side of each edge, copies, withdrawals, rejections and restores. The windows, both lists (paged, narrowed and by each role), the report's totals and the file's length all agreed.
- Pledging, canceling, ending and uploading as a window closed into its grace, on the real clock.
- Odd names, numbers, times and queries, such as a NUL, a leap second, a grace that's no whole number, and hundred-year campaigns from 1800 and 2999.
- Strangers, another member's data, a replaced token, and repeated or borrowed idempotency keys.
- Up to 24 callers at once, uploading, rejecting, restoring and withdrawing full batches, and pledging.
- Killing the server during uploads, and sending them all again with their keys. Nothing was lost or doubled.
- One observer's million in a single window, standing and then rejected, and up to four million from 2,000 observers.

Upgrading from an older build wasn't tried, nor were two servers on one database.

### Slower than README.md says
It gives a page about two seconds for each million measurements that it passes over, and a report about one. That's near the mark for one observer, but not for many. Here each observer had one B and V set in every nightly window, and a coordinator asked for a list whose only entry was on the last night. The answers all came, but a read is cut off at 30 seconds.

| Observers | Measurements | `GET /campaigns/:id/unused` | `GET /campaigns/:id/report` |
|-|-|-|-|
| 500 | 1 million | 4 to 5 s | 2.3 s |
| 2,000 | 1 million | 7 to 9 s | 2.5 s |
| 2,000 | 4 million | 20 to 24 s, even with `limit=1` | 13 s |

### For the owner to decide
Each of these was seen, and follows from what README.md or NOTES.md says, but could hurt someone.
1. **A grace can be accepted and do nothing.** With half-hour windows every 30 or 31 minutes from 18:00, and `grace_seconds` of 300, a B at 18:28 and a V at 18:32 fill nothing. They're `missing_filter` in windows 1 and 2. That's the loss that the ticket meant to end, and the researcher gets no warning. It's the open question in NOTES.md.
2. **Any researcher can read anyone's unused measurements,** unless they're withdrawn or rejected. Bo's lone B, with an uncertainty of 0.5, was hidden from a researcher. They asked for a campaign with just B, one hundred-year window and a `max_uncertainty` of 10, and its light curve gave it with his name.
3. **A coordinator can act as any member but the admin.** One issued Bo a token and uploaded with it, and the batch is recorded as Bo's. Rule 6 in NOTES.md reads as if nobody could.
4. **A rejection is easy to get around.** A rejected magnitude of 12, sent again as 12.000001, filled its window. A coordinator also restored their own batch after the admin had rejected it.
5. **Two real stars can be confused.** A measurement of u Her filled a window of U Her, with no warning.
6. **A pledge can be dropped at the last moment.** One that was canceled a second before its window closed left nothing in the report.
7. **A name can be a formula.** `=HYPERLINK("x")` reaches the light curve's file as it is, where a spreadsheet may run it. Only coordinators enter names.

## 2027-01-08, at cf85823
**No bug found.** This looked where the review above didn't. The nearest thing to one is gap 8 below.

### What was tried
All of this was against the built server, on Postgres 15.
- Upgrading from b08c2b9, 535e51f and bff181b, with two new servers starting at once. Answers, tokens, idempotency keys, a `next` and old withdrawals all carried over. A stored admin token stopped working, and each old build refused to start again.
- Two servers on one database, racing overlapping pledges against a campaign's end, and uploads with one idempotency key, 200 times each.
- Cutting the database's connections at random, 3,023 times during 600 uploads and 600 files. With retries, nothing was lost or doubled, and no file was short. A dump and restore then gave the same answers.
- 250 random campaigns beside a new model of their wanted nights, pledge counts, gaps and credits, with ties. `GET /nights/:date` was paged at offsets from -720 to 840, and asked about the years 0 and 9999.
- Rejected data sent again with its numbers and times written in other ways. It stayed out.
- Three million measurements of 300 stars, and then a new star with 1,000 observers while Postgres's statistics were behind. No read took over 4 seconds.
- A page of windows with 200,000 sets (6 s), the largest file with 100-character names of emoji (114 MB, 2.5 s), ending a campaign with 40,000 pledges (1 s), and withdrawing a million copies of one measurement (17 s).
- Members writing their own separate data at once. At about 190 writes a second over two servers, 4 of 138 withdrawals and rejections of full batches got 503, because their transactions kept conflicting. None did on one server, at up to 165 a second.

### For the owner to decide
As above, each was seen, and follows from what README.md or NOTES.md says.

8. **Paging a light curve can take minutes, if its spread is long.** A campaign wanted just V, in one 30-day window, with a `max_spread_seconds` of 2,592,000. Thirty observers each sent 10,000, one every 250 seconds. The file is refused at that size, and the 300 pages took 136 seconds. With a spread of 0, which means the same for one filter, the same points took 5 seconds. It's listed here, and not as a bug, only because README.md gives that cost for each page.
9. **Sending the whole log each night uses up the quota for good.** A volunteer who added 200 measurements a night got 409 `quota` on night 100, with under 20,000 distinct ones stored. Withdrawing a batch freed nothing. An earlier ticket kept the quota, but also said that observers often send their whole log.
10. **Undoing one rejection can undo another.** A coordinator rejected Bo's bad night 1. Bo sent nights 1 and 2, and the coordinator rejected that batch too, and then restored it. Night 1 counted again as well, so the report had two windows filled, where it had one before the mistake. The reply is a bare 204.
11. **A correction leaves the wrong value in the light curve.** Bo sent a V of 21, and then 12 for the same moment. Both are points until he withdraws the first, and nothing tells the researcher which is the later.
12. **Data under a look-alike name is in neither list.** "SS Cyg" with a byte order mark or a zero-width space in it was accepted, but filled nothing and wasn't unused either, so its observer gets no reason. The same goes for V0339 Del against V339 Del, and for a minus sign against a hyphen.
13. **Nothing stops an old server that's left running during an upgrade.** One from before rejections went on reporting a window as filled, after the new one had rejected its set. README.md does say to stop it first.
