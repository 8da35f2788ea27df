# Reviews

## 2027-01-08, at 2c776a8
**No bug found.** Some reads are slower than README.md says, as below.

### What was tried
All of this was against the running server, on Postgres.
- 800 random campaigns, compared with a brute-force model that was written for this review. They had graces of 0 to 3,600 seconds, windows that touch, times a microsecond either side of each edge, copies, withdrawals, rejections and restores. The windows, both lists (paged, narrowed and by each role), the report's totals and the file's length all agreed.
- Pledging, canceling, ending and uploading as a window closed into its grace, on the real clock.
- Odd names, numbers, times and queries, such as a NUL, a leap second, a grace that's no whole number, and hundred-year campaigns from 1800 and 2999.
- Strangers, another member's data, a replaced token, and repeated or borrowed idempotency keys.
- Up to 24 callers at once, uploading, rejecting, restoring and withdrawing full batches, and pledging.
- Killing the server during uploads, and sending them all again with their keys. Nothing was lost or doubled.
- One observer's million in a single window, standing and then rejected, and up to four million from 2,000 observers.

Upgrading from an older build wasn't tried, nor were two servers on one database.

### Slower than README.md says
It gives a page about two seconds for each million measurements that it passes over, and a report about one. That's near the mark for one observer, but not for many. Here each observer had one B and V set in every nightly window, and a coordinator asked for a list whose only entry was on the last night. The answers all came, but a read is cut off at 30 seconds.

| Observers | Measurements | `GET /campaigns/:id/unused` | `GET /campaigns/:id/report` |
|-|-|-|-|
| 500 | 1 million | 4 to 5 s | 2.3 s |
| 2,000 | 1 million | 7 to 9 s | 2.5 s |
| 2,000 | 4 million | 20 to 24 s, even with `limit=1` | 13 s |

### For the owner to decide
Each of these was seen, and follows from what README.md or NOTES.md says, but could hurt someone.
1. **A grace can be accepted and do nothing.** With half-hour windows every 30 or 31 minutes from 18:00, and `grace_seconds` of 300, a B at 18:28 and a V at 18:32 fill nothing. They're `missing_filter` in windows 1 and 2. That's the loss that the ticket meant to end, and the researcher gets no warning. It's the open question in NOTES.md.
2. **Any researcher can read anyone's unused measurements,** unless they're withdrawn or rejected. Bo's lone B, with an uncertainty of 0.5, was hidden from a researcher. They asked for a campaign with just B, one hundred-year window and a `max_uncertainty` of 10, and its light curve gave it with his name.
3. **A coordinator can act as any member but the admin.** One issued Bo a token and uploaded with it, and the batch is recorded as Bo's. Rule 6 in NOTES.md reads as if nobody could.
4. **A rejection is easy to get around.** A rejected magnitude of 12, sent again as 12.000001, filled its window. A coordinator also restored their own batch after the admin had rejected it.
5. **Two real stars can be confused.** A measurement of u Her filled a window of U Her, with no warning.
6. **A pledge can be dropped at the last moment.** One that was canceled a second before its window closed left nothing in the report.
7. **A name can be a formula.** `=HYPERLINK("x")` reaches the light curve's file as it is, where a spreadsheet may run it. Only coordinators enter names.
