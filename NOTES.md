# Notes

## Rules that must always hold
1. No approved step leaves a protected rack unpowered, or anything above its rating, whichever of a
   transfer's breakers carries nothing.
2. The loads that are supplied add up to the draw on the sources, to the watt.
3. Nobody approves their own plan. Nobody approves or resumes a plan without having been shown its
   remaining steps, rehearsed from the breaker positions now on record, and an approval covers only
   those steps and positions. "Shown" means that the CHECK's reply was sent first, since no server
   can tell that a person read it.
4. A step is recorded only after its exact read-back, in order, and once.
5. After an unexpected breaker change or a restart, nobody is told to go ahead until the remaining
   steps have been checked and approved again.
6. What the console confirmed is still on record after a crash, and the record is never rewritten.
7. A second person who has just checked a safe plan that's waiting for approval can approve it, if
   nothing has changed since.
8. Once a step has had a go-ahead, no other step gets one until that step is recorded or its breaker
   is reported. No step gets one until each added breaker has been reported. Both hold so long as
   the site has that breaker.
9. An approved step leaves supplies joined only in a listed transfer, and the plan's next step ends
   it.
10. A plan has one operator at a time, and only that person gets a go-ahead. A takeover moves no
    breaker, and records no step.
11. A REPORT of the breaker that's being switched either records its step or stops the plan.
12. Nobody is told to send a REPORT that a later one has overtaken.

## Other rules
These are the ones that neither SPEC.md nor README.md gives.

### The model
- Closing a ring counts as joining two supplies. While supplies are joined outside a transfer, the
  loads shown are those with the named cable carrying nothing.
- The first listed of two live feeds takes an odd watt. Units have no losses or batteries, so a UPS
  with no input is dead.
- A load may equal its rating. Sources and units are held to their ratings, as cables are.
- A rack loses redundancy when it drops to one live feed, or when its two paths come to share a
  source or more units than before.

### Rehearsing and approving
- There's no emergency mode. No approved step leaves a protected rack dark, even one that was dark
  before. A restoration that takes more than one step is done outside a plan, and reported.
- A plan is rehearsed from the positions now on record. So a plan that restores a unit can't be
  approved until the unit is out, unless both are one plan.
- A step gets one MISTAKE at most. A breaker that's missing or already there comes first, then one
  that isn't part of the transfer, and then a plan that ends in one, which ADD and INSERT never say.
- A transfer's hazards begin with those that it has whichever breaker is open, in the same words. The
  others follow in the order of its breakers.
- CHECK's CAUTIONs begin with the racks that have no power, then those on one feed, and then the rest,
  each in the site file's order. They don't change the verdict.
- A reply lists ten racks, hazards or CAUTIONs of a kind, and counts the rest. One limit covers all of
  a transfer's hazards. TRACE lists everything.
- The TRANSFER line is in a step's rehearsal, STATUS, TRACE, and the reply to an ABORT or to a REPORT
  of an unexpected change.
- An APPROVE gets `ERR unseen` only if there's no other reason to refuse it, and nothing is logged.

### Executing
- A READBACK with no words, or that isn't UTF-8, is refused as a typing mistake, and changes nothing.
  A wrong one is logged.
- A suspension withdraws a go-ahead, so that step's DONE is refused until it's read back again.
- Sending DONE again for a recorded step changes nothing. While the plan is underway, anyone but its
  operator gets `ERR operator` even for that. Once it has ended, anyone may send it.
- A REPORT of just the step that has the go-ahead records that step. It's answered as DONE is, with no
  TRANSFER line.
- Every start is logged as `(server) loaded the site file`, and raises a version's second number by
  one. A start that can't be saved exits with 1.

### Unconfirmed breakers
- A READBACK gets `ERR unconfirmed` only if it would have got a go-ahead or `ERR mismatch`. That names
  the first unconfirmed breaker by name, and changes and logs nothing.
- The REPORT that suspends a plan confirms its own breaker, unless that was being switched and is
  reported in the position on record. No earlier REPORT counts.
- While the site file lacks an unconfirmed breaker, it isn't shown and holds nothing up.
- An older build's data has the unconfirmed breakers that it recorded. The only one that a start adds
  from its log is that of a go-ahead in a plan that's still being executed.

### Unsaved REPORTs
- One breaker's REPORTs are saved one at a time, in the order that they arrive. The alerts ask for the
  latest REPORT of each breaker that has an unsaved one, one breaker at a time. An `ERR unsaved` says
  to send it again only if the other position hasn't been reported since.
- The REPORT that replaces unsaved ones is an unexpected change if it and they don't all agree, or if
  one of them was of the breaker being switched, in the position on record. That holds even if it puts
  the breaker back, or is of the step with the go-ahead, which it then doesn't record. Otherwise it's
  like any REPORT.

### Consoles
- Everyone who signs in is told of a suspended plan or an unsaved REPORT. Before that, they're told
  what has become of the last plan that they started or took over, since they last did something
  that's logged. That's first who took it from them, and then that it was aborted or resumed. If it
  was taken from them, they aren't told of a resumption.
- A console gets an alert once the command that it's running has been answered, and before the next.
- REPORT, DONE and ABORT go ahead of other consoles' waiting commands. If a client hangs up, those
  that the server has already read from it are still carried out. Its other lines may be dropped.
- Commands may be in either case, but names and read-backs have to be exact. People's names that
  differ only in case are one person.
- A signed-in console never times out. A first line that isn't a good LOGIN closes the connection.
- A plan has at most 500 steps, a title 200 bytes and a line 1,024.
