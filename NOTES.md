# Notes

## Open questions
- **Does an early check-in count?** SPEC.md says that a message has to be written after the
  checkpoint. So one written at 11:59, or at 12:00 exactly, doesn't meet a 12:00 checkpoint, and
  hikers have to be told so.
- **When has a checkpoint "come due"?** At its own time, and not when its grace period ends. So at
  14:10, a message written at 13:00 can't call off an alarm if there was a 14:00 checkpoint.
- **Should contacts hear that an alarm was called off?** SPEC.md only cancels pending alerts, so
  those who were already alerted get no all-clear.

## Rules that must always hold
1. If I miss a check-in and my grace period passes, my contacts are alerted.
2. Nobody is alarmed before my grace period is over, or about a check-in that's known to be made.
3. A message that I wrote before my latest checkpoint never calls off the alarm.
4. My contacts are alerted in order, each with time to answer, until one of them acknowledges.
5. Stopping and restarting never loses an escalation's place: nobody is skipped or alerted twice.
6. Trouble with somebody else's trip never holds up mine.
