# Notes

## Rules that must always hold
1. If I miss a check-in and my grace period passes, my contacts are alerted.
2. No alarm is raised before my grace period is over, and no alert is about a check-in that's known
   to be made.
3. A message that I wrote before my latest checkpoint never calls off the alarm.
4. My contacts are alerted in order, each with time to answer, until one of them acknowledges.
5. Stopping and restarting never loses an escalation's place: nobody is skipped or alerted twice.
6. Trouble with somebody else's trip never holds up mine.
7. If I'm overdue and the service will take an alert for any of my contacts, one is alerted,
   whichever other calls fail.
8. A contact is only passed over if their address is refused, or if their alert fails and another
   contact's is then accepted.
9. A message that the service had received by my checkpoint's time never meets that checkpoint,
   whatever its date.
10. Unless the operator says that I'm safe, no all-clear is tried while I owe a check-in.
11. If I check in while I'm watched, everyone who was alerted is told, once, however often the worker
    restarts. They may be told again if that's in doubt, and a new alarm comes before the retry.
12. However many notices fail or hang, no alert of any trip is put off by more than a minute,
    unless they've used up a rate limit that it shares.
13. Nobody gets a notice unless an alert may have reached them.
14. Nothing but the agreed phrase cancels a checkpoint.
15. A trip without `sign_off`, saved ones included, gets the same alerts as before there were sign-offs.
16. If I write something else, dated no earlier than my sign-off, and it arrives before my next
    checkpoint's grace period is over, I'm still watched, unless it can't be fetched before the 72 hours
    are over.
17. Failing notices never keep my contacts from being alerted.

## Other rules
- Each contact's wait starts when the alert service accepts their alert, and follows the wall clock.
  If the receipt's age puts that before the alarm's checkpoint, or in the future, it starts at once.
  After a long stop, the escalation goes on with the next contact, and doesn't rush to catch up.
- Any contact who was alerted may acknowledge, even after their turn. That answers for every
  checkpoint whose grace period had ended by then. The next one that's missed raises a new alarm,
  from the first contact.
- A trip has one alarm at a time. Missing another checkpoint during it doesn't start the list over.
- A checkpoint comes due at its own time, and not when its grace period ends. So at 14:10, a message
  written at 13:00 can't call off an alarm if there was a 14:00 checkpoint. And a contact who
  acknowledges at 14:15 is alerted again at 14:30, if the hiker is still silent.
- An alert names the earliest checkpoint that's neither met nor answered for. If a late message has
  met the one that raised the alarm, that's a later one, whose grace period may still be running.
- Any message counts as a check-in, even if its text isn't valid UTF-8. One whose times are garbled
  never counts. One that counts as written in the future waits for that time.
- A `sign_off` has 1 to 100 Unicode code points, and isn't blank. A message is a sign-off if its whole
  text is that phrase, ignoring the case of A to Z, and Unicode white space at either end of both.
  A text with U+FFFD in it never is, since that may stand for anything.
- A sign-off cancels the checkpoints from the time that it was written, even if it's heard later. One
  that has already raised an alarm, or that a contact has answered for, still needs a check-in before
  there's an all-clear. So a sign-off that's heard late calls off no alarm.
- Only the newest message that the worker has seen can sign off, and only if it's from after `starts`.
  Any other text that counts as written at the same time or later, even in the future, undoes it. So
  does one whose own date is the sign-off's or later, even if it's misdated, unless the service had
  received it by `starts`. The checkpoints then hold again, unless the trip has ended.
- A message whose times are garbled undoes no sign-off, and nor does the phrase if it's misdated.
- A signed-off trip's messages are fetched from its first canceled checkpoint on, leaving out any that
  a contact has answered for. The round that ends it has to begin after that one's grace period.
- Messages are fetched after the 72 hours for a checkpoint that's still open, and an all-clear that's
  owed is kept until it's settled. For a canceled one, they're only fetched during its grace period.
- If messages can't be fetched, that counts as silence, and the alert says so. If acknowledgments
  can't be fetched, the escalation goes on.
- If the alert service recovers in the middle of a round that's trying stand-ins, the turn goes to
  whoever is tried next. News isn't fetched again during a round.
- An alert whose reply is lost counts as failed. So if every reply is lost for ten rounds, the
  eleventh alerts the whole list at once.
- After a stop, a round resumes at the stand-in who was being tried, even if that gives them the turn.
  If that try fails, it goes on down the list from there.
- Trying a contact once means one call, which makes up to 3 attempts, as after a 429 or a 503.
- A 422 for a stand-in only sends the round on to the next contact. After a 422 for the contact whose
  turn it is, the next one is tried in the next round. A try that a stop cuts off isn't a failure.
- A contact is reached once an alert to them is tried and not refused, or a stop leaves that in doubt.
  That includes a stop just before the call is made. A later refusal doesn't undo it.
- When an alarm is acknowledged, those whom it reached are owed a `taken` notice. It's dropped if an
  all-clear can be tried first, a new alarm is raised, or the operator says that the hiker is safe.
- Everyone who has been reached since their last all-clear is owed one. Messages are fetched in every
  round until it's sent, so one that's tried again gives the newest message by then.
- An all-clear quotes the first 500 Unicode code points of a text, with U+FFFD for invalid UTF-8 or
  half a surrogate pair. Only a text that isn't a string is unreadable.
- A notice gets one attempt in a round. Only a 200 accepts it, and not a 201 or a 204. If more are
  hanging than there's room for, the rest wait in line, but only for 10 s once a checkpoint is due,
  even one that's canceled.
- A call fails with a 429 if that's the answer to its last attempt. A 429 for a notice or for messages
  pauses nothing. A pause stops the notices that are waiting in line too, and a restart forgets it.
- Each notice has ten minutes of its own, from when a pause first holds it. It's tried in the last
  round before they're over, going by the poll, and if it fails, it can be held again.
- A trip doesn't end by itself while a notice is owed. From 72 hours after the last checkpoint, an
  all-clear that's waiting for a message is dropped, but notices that are only failing are kept.
- `end --safe` turns every all-clear that's owed into one that says so. Plain `end` drops all notices,
  even after that, and a further `end --safe` doesn't bring them back.
- An alarm that was saved before there were notices has reached everyone up to its turn, or the whole
  list if that turn's alert had failed in ten rounds. One that had ended by then gets no notices.
- If the disk won't take saves, the worker still starts and alerts still go out, and the save is
  tried again each round. A finished trip stays in the worker until its end is saved. A restart
  before a save works goes back to the last one that did. If a late message has met the alarm's
  checkpoint by then, the list may start over. Those who were alerted since may get no notices.
- Progress that can't be read is renamed to ID.json.damaged, and the trip starts over from what the
  services remember, which doesn't include the notices that were owed. If it's for lack of file
  descriptors, the progress is left as it is, and the trip is logged as NOT WATCHED until it can be
  read. Progress that names a contact who isn't on the trip's list counts as damaged.
- If nobody is reading the log, alerts still go out. Some 100,000 lines can wait in memory, and later
  ones are dropped. Those that are waiting are lost at a kill, or 2 s after a stop.
- A trip can't be changed, and its id can't be reused. To change plans, add a new trip and end the
  old one. An ended trip's files are kept, and a round that's under way may still send its alert.
- A trip whose checkpoints are already past is accepted, and raises its alarm at once.
- Only one worker can watch a data folder at a time.
