# Notes

## Open questions
- Should a withdrawal from before spellings were matched take the copies under other spellings? Nothing recorded whether it was of a batch, which leaves copies, and its observer may have been correcting the name. For now an upgrade withdraws nothing, so those copies count until the measurement is deleted again.

## Rules that must always hold
1. A window is filled only by one observer's complete set: every filter, precise enough, inside the window or its grace, and taken within the allowed time.
2. If such a set has been uploaded, and none of it is withdrawn or rejected, its window is filled and its observer is credited.
3. A measurement can serve several campaigns, but only one window in each.
4. The same measurements give the same coverage in any upload order.
5. Withdrawn data counts for nothing: a window that depended on it is open again.
6. Nobody uploads, withdraws or pledges in another's name, and only a coordinator can reject or restore data.
7. Coordinators see every pledged window that was missed, and a volunteer can't erase one.
8. Only its volunteer and the coordinators see whose a pledge is, or a measurement that's in no complete set.
9. Only `ADMIN_TOKEN` signs in as the admin.
10. A token that's been replaced can't begin a write, even in a request that had already signed in with it.
11. Until a coordinator restores it, neither a rejected measurement nor any copy of it fills a window, keeps a pledge or earns credit, even a copy that arrives during the rejection.
12. Rejecting and restoring never touch another observer's data, or bring back what its observer withdrew.
13. An observer who repeats a withdrawal loses nothing that they've uploaded since.
14. A campaign's light curve has every measurement that's in a complete set, once, and nothing else. So an observer has points in a window exactly if they're credited with it.
15. Each measurement of a campaign's star is in exactly one of its light curve and its unused list, and the order of uploads changes neither.
16. Nobody but its observer and the coordinators learns of an unused measurement from those lists or the file, even through a `next`.
17. Following `next` through either list gives each entry that was there throughout exactly once, in order, whatever changes between pages.
18. A light curve's file shows its points as they stood at one moment, and is never cut short.
19. A grace changes only which measurements count. The times that are shown, when a window is wanted or missed, and pledging, canceling and ending all ignore it, and a grace of 0 changes nothing.
20. Restoring a batch lifts no other rejection, except one from a build that didn't record what was rejected.
21. Spellings of one star give the same coverage and the same rejections, whenever they were stored.
22. Sending copies never uses up an observer's room for new measurements.

## Other rules
- A campaign's windows don't overlap, so one that's longer than its interval is refused.
- All of a campaign's windows ask for the same filters. For V nightly and BVRI weekly, ask for two campaigns.
- A measurement is inside a window from the moment that it opens until just before its grace ends. That's `grace_seconds` after it closes, or when the next window opens if that's sooner. Halves of a set on either side of that moment fill nothing.
- A window that was dropped when its campaign was ended never opens, so the last one that's kept has its whole grace.
- A measurement that's exactly at a campaign's limit of uncertainty or spread counts.
- If several observers complete one window, all of them are credited.
- No pledge is needed to fill a window or be credited, and a pledge doesn't stop a window from being wanted.
- Measurements count whenever they're uploaded, whether before the campaign was asked for or after it's over. One that's dated in the future is refused.
- Times are RFC 3339, in the years 1800 to 2999. Magnitudes run from -30 to 40 and uncertainties from above 0 to 10, with at most six decimal places.
- In a star's name, the number 0 keeps one zero, so V00 Del is V0 Del and not V Del. An ignored character parts a letter from a combining accent, as a space does.
- A search takes any name that an older build could store, even one that a new campaign or measurement can't have. A NUL in a search, a title or an account's name gets 400, with its `field`.
- If an observer has several sets in a window, the one that was finished first is shown.
- An unfilled window is wanted in all of its filters, even if someone has part of a set.
- A night runs from noon to noon on the caller's clock, which is UTC unless they say otherwise, and goes by its evening's date. Nothing checks that the star is up or the sky is dark.
- An upload that's saved while a withdrawal is under way, and that the withdrawal didn't see, counts as uploaded since. If an older build made the withdrawal, this goes by `uploaded_at` and `withdrawn_at` instead.
- A coordinator can reject another coordinator's data, and can restore their own. A rejection that's repeated after a restore takes effect again, unless it repeats an `Idempotency-Key`. So rejecting a batch again covers any of it that was restored singly, from that time on.
- A pledge is unmet once one of its windows has closed without that volunteer's set, even if someone else filled it. A late upload mends it.
- A volunteer may cancel a window until it closes, since clouds come without warning. Coordinators then see no trace of that part of the pledge.
- A pledge can't include a window that has closed, or one that the same volunteer has already pledged.
- Canceling or ending is refused with 409, and can be tried again, if by the database's clock it would drop the pledge of a window that has closed, or a window that has opened. That takes a server whose clock is behind.
- A page of `GET /nights/:date` starts on no more campaigns after two seconds, so where it ends can differ from one request to the next.
- A page of a light curve or of unused measurements is full unless it's the last, and the last has no `next`.
- An empty `filter`, `observer_id`, `from` or `until` narrows nothing. A `from` that isn't before `until` matches nothing, and either is refused outside the years 1800 to 2999.
- A gap is a run of closed, unfilled windows. Of equally long ones, the earliest comes first.
- A campaign has at most 10,000 windows, and lasts at most a hundred years. It can be ended, but not edited or deleted.
- A batch has at most 10,000 measurements and 4 MiB. No route raises an account's allowances. Campaigns, pledges and idempotency keys have no quota.
