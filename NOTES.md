# Notes

## Open questions
- **Make-before-break transfers.** The model can't say how current divides between two paths, so a
  step that joins two supplies or closes a ring is a hazard, and can't be approved. That rules out
  moving a protected rack that has only one feed. Does the site need closed transitions?
- **Restoring after a fault.** The spec allows no approved step to leave a protected rack unpowered.
  So once one is dark, a plan can only be approved if its first step restores it. A longer
  restoration has to be done outside a plan, and reported. Should there be an emergency mode?
- **Who checks a suspended plan again?** The spec doesn't say. Here it takes a new approval by a
  second person, since the remaining steps may now cost redundancy that the approver never saw.

## Rules that must always hold
1. No approved step leaves a protected rack unpowered, or a cable above its rating.
2. The loads that are supplied add up to the draw on the sources, to the watt.
3. Nobody approves their own plan, and an approval covers only the steps and the breaker positions
   that the approver was shown.
4. A step is recorded only after its exact read-back, in order, and once.
5. After an unexpected breaker change, nobody is told to go ahead until the remaining steps have
   been checked again.
6. What the console confirmed is still on record after a crash, and the record is never rewritten.
