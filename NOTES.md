# Notes

## Open questions
- **What is "degraded"?** Here, a system that one of the payment type's routes normally uses was down, but payments could still get through by a backup or another route. A fault in an idle backup isn't reported, since merchants couldn't notice it.
- **Do degraded minutes count against availability?** Here they don't, since payments could be taken. They're shown beside it.
- **Does a correction reach the public by itself?** Here it doesn't. It drafts an amendment, and the notice and the figures change together when an officer releases that. So an outage whose notice is never released is missing from the figures.
- **Whose month?** Months are in UTC.

## Rules that must always hold
1. A minute of downtime is counted once, however many faults or notices cover it.
2. A payment type is called unavailable only when every route that could carry it was down.
3. A notice that contains a listed internal system name is never released.
4. The public learns nothing about faults or the map until a communications officer releases it, and only engineers change those.
5. What was released is never rewritten in silence: every earlier version of a notice stays readable, and so does every figure that a release changed.
6. The monthly figures agree with the released notices.
