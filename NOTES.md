# Notes

## Open questions about the spec
- **Which day does a night belong to?** The spec says that a rule across midnight covers "exactly the minutes at or after its start, or before its end", so its days are tested against the call's own day. `fri 22:00-06:00` covers Friday until 06:00 and Friday from 22:00, and none of Saturday.
- **Whose local time?** The controller's: it sends the call's time with a UTC offset, and rules read the clock as written. A controller that sends `Z` is routed by UTC.
- **Does an exhausted list fall back to a shorter prefix?** No. The spec gives the call a reject cause.
- **What if two entries with the same prefix both cover a call?** The one earlier in the file wins.

## Rules that must always hold
1. A call goes by the entry with the longest matching prefix, among those whose time rule covers its local time.
2. A time rule that spans midnight covers exactly the minutes at or after its start, or before its end.
3. No call is offered the same group twice.
4. A call is offered its groups in order, skips only those that refuse it, and gets a reject cause when none is left.
5. No group receives more attempts in any period than its window allows.
6. Loading a table drops no call in progress, and a bad table changes nothing.
