# Notes

## Open questions about the spec

- **Who sets up a shoot?** The spec names only heads and the set teacher. We added a production office, which keeps the days, the departments and the heads' accounts. It sees no minors.
- **Whose wrap starts a minor's rest?** We use the day's wrap, whether or not that minor worked on it, since that never gives less rest than their own dismissal before it would.
- **How long is the required rest?** It differs by age and place, so the teacher gives it for each minor.
- **What if the wrap runs late after a minor's call is set?** We move the call to the end of the rest. Refusing the wrap would tell the office that there's a minor.

## Rules that must always hold

1. As a department head, I see and change only my own crew's calls. No search, count or page of mine shows another department's.
2. Nobody but the set teacher sees a minor's row or name, or can tell from a reply that there is one.
3. As the set teacher, I see every minor who is called on the day.
4. A minor is never called before their required rest after the previous day's wrap has ended.
5. A call time is the general call plus the call's offset.
6. A time is written as HH:MM, with hours past 24 after midnight, and reads back as the same minutes.
