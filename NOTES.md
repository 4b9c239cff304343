# Notes

## Open questions for the owner
- **How near is "near closing"?** SPEC.md doesn't say. Here it's a deal that's expected within 30 days of today in UTC, or that's overdue and still open.
- **Who is leaving?** Here it's anyone who owns an account and isn't on the new roster. So a misspelled id makes a leaver, and every proposal lists the leavers for the director to check.
- **What if the uploaded accounts already divide a family?** Here the upload is refused, so that no family is ever stored divided. The director records an acquisition across owners, and that has to wait while the acquired accounts have a deal near closing.
- **Which region counts for a family that spans several?** Here it's the top parent's.
- **May the director accept a proposal that has conflicting pins or unmet targets?** Here yes, but only by stating how many of each it reports.

## Rules that must always hold
1. Every account has exactly one owner, and after a reshuffle that's someone on the roster.
2. A corporate family is never divided.
3. An account with a deal near closing stays with its representative, unless that person is leaving.
4. Conflicting pins and unmet workload targets are always reported before acceptance.
5. Only the director changes owners, and accepting a proposal makes exactly the moves that it showed, all at once.
6. Every account that a proposal moves is on the handover lists of both its old and its new representative.
