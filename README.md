# Lift Permit Desk

An HTTP service that checks crane lift requests against owners' capacity tables, and requires a
second, independent approver for lifts near the limit.
