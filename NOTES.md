# Notes

## Open questions
- **How long is "for good"?** The spec doesn't say. Here it means that the condition stays as it is for at least 15,000 days (41 years), which is longer than any wait for a given date to fall on a given weekday.
- **Which day is listed for a rhythm that ends,** such as `weekend and year < 2030`? Here it's the day after the last weekend that counts, since that's when the condition last differs from the day before. The first weekend that's treated differently comes later. A holiday table likewise runs out on the day after its last entry.
- **Which time zone do the scripts run in?** Here there's just one. Zones in a script are ignored, and a Unix timestamp is read as UTC, so a change near midnight can be listed a day off.

## Rules that must always hold
1. The day that's listed is a day on which the condition really differs from the day before, leap years included.
2. A regular weekend rule is never called an expiry.
3. A condition that switches for good, or a table that runs out, in the years that I asked about is on the calendar.
4. A change that also depends on data that the scripts don't hold is marked as possible.
5. My scripts are only read. They're never run or changed.
6. If a script couldn't be read, I'm told, and the calendar doesn't pass as complete.
