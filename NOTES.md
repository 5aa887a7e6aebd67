# Notes

## Open questions about the spec
- **What if a store rejects a combined change?** Had the changes gone one by one, an earlier one
  might have been accepted. But to fall back on it would send an older price after a newer one, so
  two of the spec's rules conflict here. The rule about prices wins: the store keeps what it had,
  and the table shows the rejection until a later change is confirmed.
- **What makes a price older?** The spec doesn't say, and a file's own times don't survive every
  way of copying it. So each file of changes states its date, and one that's dated before a book's
  latest change is refused.

## Rules that must always hold
1. Once a store has confirmed everything, it shows the listing that it would show had every change
   been sent one by one.
2. An older price is never sent after a newer one.
3. A listing and its withdrawal cancel out only if the listing was never attempted.
4. A change that's in flight is never altered or overtaken. It's sent again, as it was, until the
   store confirms or rejects it.
5. Two deliveries for the same book and store never run at once, even if a sender is killed.
6. A file that an editor drops is taken whole and once, or refused with a reason, whatever crashes.
7. The table never calls something confirmed that the store didn't confirm.
