# Notes

## Rules that must always hold
1. If I miss a check-in and my grace period passes, my contacts are alerted. So long as the service
   will take an alert for any of them, one is alerted, whichever other calls fail.
2. No alarm is raised before my grace period is over, and no alert is about a check-in that's known
   to be made.
3. A message that I wrote before my latest checkpoint never calls off the alarm.
4. My contacts are alerted in order, each with time to answer, until one of them acknowledges. One is
   only passed over if their address is refused, or if their alert fails and another contact's is
   then accepted.
5. Stopping and restarting never loses an escalation's place: nobody is skipped or alerted twice.
6. Trouble with somebody else's trip never holds up mine.
7. A message that the service had received by my checkpoint's time never meets that checkpoint,
   whatever its date.
8. Unless the operator says that I'm safe, no all-clear is tried while I owe a check-in.
9. If I check in while I'm watched, everyone who was alerted is told, once, however often the worker
   restarts. They may be told again if that's in doubt, and a new alarm comes before the retry.
10. Failing notices never keep my contacts from being alerted. However many fail or hang, no alert of
    any trip is put off by more than a minute, unless they've used up a rate limit that it shares.
11. Nobody gets a notice unless an alert may have reached them.
12. Nothing but the agreed phrase cancels a checkpoint.
13. If I write something else, dated no earlier than my sign-off, and it arrives before my next
    checkpoint's grace period is over, I'm still watched, unless it can't be fetched before the 72 hours
    are over.

## Other rules
These are the ones that neither SPEC.md nor README.md gives.

### Messages and sign-offs
- Any message counts as a check-in, even if its text isn't valid UTF-8. One whose times are garbled
  never counts, and undoes no sign-off.
- A message that counts as written in the future waits for that time to be a check-in, but undoes a
  sign-off at once. The phrase itself undoes none, even if it's misdated.
- A `sign_off` can't be blank. The white space that's ignored is Unicode's, at either end of both the
  phrase and the text.
- The characters of a phrase or a quote are Unicode code points. Invalid UTF-8 and half a surrogate
  pair are quoted as U+FFFD, and a text that isn't a string counts as empty.
- A signed-off trip's messages are fetched from its first canceled checkpoint on, leaving out any that
  a contact has answered for. After the 72 hours, they're only fetched during that one's grace period.

### Alerts
- A trip whose checkpoints are already past is accepted, and raises its alarm at once.
- A trip has one alarm at a time. Missing another checkpoint during it doesn't start the list over.
- Any contact who was alerted may acknowledge, even after their turn.
- A contact's time to answer follows the wall clock. If the receipt's age puts its start in the future,
  it starts at once. After a long stop, the escalation goes on with the next contact, and doesn't rush
  to catch up.
- Trying a contact once means one call with all its attempts, as after a 429 or a 503. A try that a
  stop cuts off isn't a failure.
- An alert whose reply is lost counts as failed. So if every reply is lost for ten rounds, the
  eleventh alerts the whole list at once.
- A 422 for a stand-in only sends the round on to the next contact. After a 422 for the contact whose
  turn it is, the next one is tried in the next round.
- News isn't fetched again during a round. A round that resumes at a stand-in goes on down the list
  from there, if that try fails.

### Notices
- A contact also counts as reached if a stop leaves that in doubt, even one just before the call is
  made. A later refusal doesn't undo it.
- Messages are fetched in every round while an all-clear is owed, so one that's tried again gives the
  newest message by then.
- Only a 200 accepts a notice, and not a 201 or a 204.
- Notices only wait in line for 10 s once a checkpoint is due, even one that's canceled.
- A call fails with a 429 if that's the answer to its last attempt. A 429 for a notice or for messages
  pauses nothing. A pause stops the notices that are waiting in line too, and a restart forgets it.
- A held notice is tried in the last round before its ten minutes are over, going by the poll. If it
  fails, it can be held again.
- Plain `end` drops all notices even after `end --safe`, and a further `end --safe` doesn't bring them
  back.
- An alarm that had ended before there were notices gets none.

### The data folder and the log
- Only one worker can watch a data folder at a time.
- An ended trip's files are kept, and a round that's under way may still send its alert.
- If the disk won't take saves, the worker still starts and alerts still go out, and the save is
  tried again each round. A finished trip stays in the worker until its end is saved. A restart
  before a save works goes back to the last one that did. If a late message has met the alarm's
  checkpoint by then, the list may start over. Those who were alerted since may get no notices.
- Progress that can't be read is renamed to ID.json.damaged, and the trip starts over from what the
  services remember. If it's for lack of file descriptors, the progress is left as it is, and the trip
  is logged as NOT WATCHED until it can be read. Progress that names a contact who isn't on the trip's
  list counts as damaged.
- If nobody is reading the log, alerts still go out. Some 100,000 lines can wait in memory, and later
  ones are dropped. Those that are waiting are lost at a kill, or 2 s after a stop.
