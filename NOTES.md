# Notes

## Open questions
- **May a campaign's windows overlap?** The spec says "at set intervals", and that a measurement serves only one window in a campaign. We refuse a window that's longer than its interval. With overlaps, windows would compete for measurements, and one could be shown as wanted though its data had been taken.
- **Do all of a campaign's windows ask for the same filters?** We say yes. For V nightly and BVRI weekly, ask for two campaigns. A measurement serves both.
- **When is a pledge unmet?** The spec gives no time for uploading. We say as soon as one of its windows has closed without a set from that volunteer, even if someone else filled it. A late upload mends it.
- **Who is credited if several observers complete one window?** All of them, since picking one would be arbitrary, or would depend on who uploaded first.

## Rules that must always hold
1. A window is filled only by one observer's complete set: every filter, precise enough, inside the window, and taken within the allowed time.
2. If such a set has been uploaded, its window is filled and its observer is credited.
3. A measurement can serve several campaigns, but only one window in each.
4. The same measurements give the same coverage in any upload order.
5. Withdrawn data counts for nothing: a window that depended on it is open again.
6. Nobody uploads or pledges in another's name, and only a coordinator can withdraw another's data.
7. Coordinators see every pledged window that was missed, and a volunteer can't erase one.
