# Notes

## Rules that must always hold
1. A window is filled, and an observer is credited with it, exactly if that observer has a complete set in it of which nothing is withdrawn or rejected. A complete set has every filter, and is precise enough, inside the window or its grace, and taken within the allowed time.
2. A measurement can serve several campaigns, but only one window in each.
3. The same measurements give the same coverage, light curve and unused list in any upload order.
4. Spellings of one star give the same coverage and the same rejections, whenever they were stored.
5. Each measurement of a campaign's star is listed once: in its light curve if it's in such a set, and otherwise in its unused list. So an observer has points in a window exactly if they're credited with it.
6. An upload, a withdrawal or a pledge is always in the name of the account whose token was sent. So nobody can act as another member, except a coordinator who issues that member's token.
7. Only `ADMIN_TOKEN` signs in as the admin.
8. A token that's been replaced can't begin a write, even in a request that had already signed in with it.
9. Only its own member and the coordinators see whose a pledge is, or a measurement that's in no campaign's complete set. Nobody else learns of a campaign's unused measurement from its lists or its file, even through a `next`.
10. Coordinators see every pledged window that was missed, and a volunteer can't erase one.
11. Only a coordinator can reject or restore. Until it's restored, neither a rejected measurement nor any copy of it fills a window, keeps a pledge or earns credit, even a copy that arrives during the rejection.
12. Rejecting and restoring never touch another observer's data, or bring back what its observer withdrew. Restoring a batch lifts no other rejection, except one from a build that didn't record what was rejected.
13. An observer who repeats a withdrawal loses nothing that they've uploaded since.
14. Sending copies never uses up an observer's room for new measurements.
15. Following `next` through a light curve or an unused list gives each entry that was there throughout exactly once, in order, whatever changes between pages.
16. A light curve's file shows its points as they stood at one moment, and is never cut short.

## Other rules
- All of a campaign's windows ask for the same filters. For V nightly and BVRI weekly, ask for two campaigns.
- A window that was dropped when its campaign was ended never opens, so the last one that's kept has its whole grace.
- Measurements count whenever they're uploaded, whether before the campaign was asked for or after it's over. One that's dated in the future is refused.
- Times are RFC 3339, in the years 1800 to 2999. Magnitudes run from -30 to 40 and uncertainties from above 0 to 10, with at most six decimal places.
- In a star's name, the number 0 keeps one zero, so V00 Del is V0 Del and not V Del. An ignored character parts a letter from a combining accent, as a space does.
- A NUL in a search, a title or an account's name gets 400, with its `field`.
- An unfilled window is wanted in all of its filters, even if someone has pledged it or has part of a set.
- A night runs from noon to noon on the caller's clock, which is UTC unless they say otherwise, and goes by its evening's date. Nothing checks that the star is up or the sky is dark.
- An upload that's saved while a withdrawal is under way, and that the withdrawal didn't see, counts as uploaded since.
- A coordinator can reject another coordinator's data, and can restore their own. A rejection that's repeated after a restore takes effect again, unless it repeats an `Idempotency-Key`. So rejecting a batch again covers any of it that was restored singly, from that time on.
- A pledge is unmet once one of its windows has closed without that volunteer's set, even if someone else filled it. A late upload mends it.
- Coordinators see no trace of the part of a pledge that was canceled, however late that was, since clouds come without warning.
- A pledge can't include a window that has closed, or one that the same volunteer has already pledged.
- Canceling or ending is refused with 409, and can be tried again, if by the database's clock it would drop the pledge of a window that has closed, or a window that has opened. That takes a server whose clock is behind.
- A page of `GET /nights/:date` starts on no more campaigns after two seconds, so where it ends can differ from one request to the next.
- A page of a light curve or of unused measurements is full unless it's the last, and the last has no `next`.
- An empty `filter`, `observer_id`, `from` or `until` narrows nothing. A `from` that isn't before `until` matches nothing, and either is refused outside the years 1800 to 2999.
- Of equally long gaps, the earliest comes first.
- A campaign has at most 10,000 windows, and lasts at most a hundred years.
- A batch has at most 10,000 measurements and 4 MiB. No route raises an account's allowances. Campaigns, pledges and idempotency keys have no quota.
