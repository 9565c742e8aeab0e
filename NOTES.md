# Notes

## Open questions
SPEC.md is silent on these. Each says what the service does until its owner decides otherwise.

- **Does a permit expire, or get used up?** No. A request has no date, so an approved permit stands
  until it's canceled or its crane's table changes.
- **May a crane's owner approve a lift on that crane?** Yes, if they're an approver too and didn't
  request it. SPEC.md rules out only the requester.
- **Does an approval outlast its approver's role or token?** Yes, since they had the right when they
  gave it. After a stolen token, someone has to cancel the permits that it approved.
- **Who vouches that two names are two people?** The desk's admin, who enrolls everyone and sees
  each token once. The service can't tell if one person is given two names, or another's token.
- **Is anything hidden from someone who is signed in?** Only the list of people. One desk serves one
  site, so everyone on it can read every crane and permit.

## Rules that must always hold
1. No lift is permitted if the object and its rigging together weigh more than the crane's table
   allows at that radius. Between two rows, the lower capacity counts.
2. No lift is permitted at a radius outside the table.
3. No permit is approved without an approver, or without two different ones if the load is at or
   above the owner's share of capacity.
4. Nobody approves their own request, and nobody approves in another's name.
5. Only its owner changes a crane's table, and no permit stands on a table that has been replaced.
6. A request or an approval that was acknowledged is never lost or rewritten.
