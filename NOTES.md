# Notes

## Rules that must always hold
1. No approved step leaves a protected rack unpowered, or anything above its rating, whichever of a
   transfer's breakers carries nothing.
2. The loads that are supplied add up to the draw on the sources, to the watt.
3. Nobody approves their own plan. Nobody approves or resumes a plan without having been shown its
   remaining steps, rehearsed from the breaker positions now on record, and an approval covers only
   those steps and positions. "Shown" means that the CHECK's reply was sent first, since no server
   can tell that a person read it.
4. A step is recorded only after its exact read-back, in order, and once.
5. After an unexpected breaker change or a restart, nobody is told to go ahead until the remaining
   steps have been checked and approved again.
6. What the console confirmed is still on record after a crash, and the record is never rewritten.
7. A second person who has just checked a safe plan that's waiting for approval can approve it, if
   nothing has changed since.
8. Once a step has had a go-ahead, no other step gets one until that step is recorded or its breaker
   is reported. No step gets one until each added breaker has been reported. Both hold so long as
   the site has that breaker.
9. An approved step leaves supplies joined only in a listed transfer, and the plan's next step ends
   it.
10. A plan has one operator at a time, and only that person gets a go-ahead. A takeover moves no
    breaker, and records no step.
11. A REPORT of the breaker that's being switched either records its step or stops the plan.
12. Nobody is told to send a REPORT that a later one has overtaken.

## Other rules
The owner has settled the first five.
- Joining two supplies or closing a ring is a hazard, except in a transfer that the site file lists.
- There's no emergency mode. No approved step leaves a protected rack dark, even one that was dark
  before. A restoration that takes more than one step is done outside a plan, and reported.
- A suspended plan needs a new approval by someone other than its author.
- A REPORT that records a step is answered as DONE is, with no TRANSFER line.
- A takeover doesn't forget the old operator's go-ahead. If the plan is stopped before that step is
  recorded, its breaker is unconfirmed.
- Two live feeds take half of a rack's draw each, and the first listed takes an odd watt. Units have
  no losses or batteries, so a UPS with no input is dead.
- A load may equal its rating. Sources and units are held to their ratings, as cables are.
- While two supplies are joined, the loads shown are those with the named cable carrying nothing,
  unless the site is in transfer.
- A transfer's hazards begin with those that it has whichever breaker is open, in the same words. The
  others follow in the order of its breakers, and the limit of ten covers them all.
- A step gets one MISTAKE at most. A breaker that's missing or already there comes first, then one
  that isn't part of the transfer, and then a plan that ends in one, which ADD and INSERT never say.
- A rack loses redundancy when it drops to one live feed, or when its two paths come to share a
  source or more units than before.
- A plan is rehearsed from the positions now on record. So a plan that restores a unit can't be
  approved until the unit is out, unless both are one plan.
- A step that would leave its breaker where it is keeps a plan from being approved.
- An APPROVE gets `ERR unseen` only if there's no other reason to refuse it.
- Any breaker change voids every approval, apart from that of the plan whose step made it. It does so
  even if the breaker goes back.
- One plan is underway at a time, and a suspended one keeps its place until it's resumed or aborted.
- Anyone may START an approved plan, even its approver, and is its operator until someone takes it over.
- Anyone may REPORT or ABORT. An aborted plan's recorded steps stay done.
- A READBACK with no words, or that isn't UTF-8, is refused as a typing mistake, and changes nothing.
- A wrong read-back is logged, and withdraws an earlier go-ahead. So does a suspension or a change of
  operator, after which DONE is refused.
- A READBACK gets `ERR unconfirmed` only if it would have got a go-ahead or `ERR mismatch`. That names
  the first unconfirmed breaker by name, and changes and logs nothing.
- The REPORT that suspends a plan confirms its own breaker, unless that was being switched and is
  reported in the position on record. No earlier REPORT counts.
- While the site file lacks an unconfirmed breaker, it isn't shown and holds nothing up.
- In older data, a plan that's still being executed is stopped like any other. One that was already
  suspended or aborted leaves nothing unconfirmed, and nor does a breaker that an older build added.
- A REPORT of just the step that has the go-ahead is expected, and records that step, unless it
  replaces an unsaved REPORT of the other position. That may have been a trip, so the plan is
  suspended, and no step is recorded.
- Sending DONE again for a recorded step changes nothing. Once the plan has ended, anyone may.
- `ERR unsaved` means that a command isn't on record. If the REPORT of a change gets that or
  `ERR uncertain`, every console is told to STOP, and READBACK gets `ERR unreported` until a
  later REPORT of that breaker is saved. The alerts name each breaker's latest REPORT, one breaker at
  a time. A restart forgets them.
- That later REPORT is an unexpected change if it and the unsaved ones don't all agree, or if one of
  those was of the breaker being switched, in the position on record. Otherwise it's like any REPORT.
- One breaker's REPORTs are saved one at a time, in the order that they arrive. If the other
  position has been reported by the time that one gets `ERR unsaved`, that doesn't say to send it again.
- Everyone who signs in is told of a suspended plan or an unsaved REPORT. They're also told that the
  last plan that they started or took over was aborted or resumed, until they next do something that's
  logged. If it was taken from them in that time, they're told that first, and not of a resumption.
- A console gets an alert once the command that it's running has been answered, and before the next.
- REPORT, DONE and ABORT go ahead of other consoles' waiting commands. If a client hangs up, those
  that the server has already read from it are still carried out. Its other lines may be dropped.
- Every start is logged as `(server) loaded the site file`, and raises a version's second number by
  one. Breakers that are already known keep their recorded positions, whatever `initially` says.
- Commands may be in either case, but names and read-backs have to be exact. People's names that
  differ only in case are one person.
- A signed-in console never times out. A first line that isn't a good LOGIN closes the connection.
- A plan has at most 500 steps, a title 200 bytes and a line 1,024. A step's report lists ten racks
  or hazards of a kind and counts the rest, and TRACE lists them all.
- Plans and the log are kept for good, in memory as well as on disk.
