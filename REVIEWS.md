# Reviews

## 2027-01-06, at 6954b7d
I ran the built worker against fake services, with a short poll, wait and grace period. The times
below are moved to a trip that starts at 06:00, has checkpoints at 12:00 and 18:00, and has the
`sign_off` `Trip over`.

I tried sign-offs that were late, tied, misdated, oddly spaced or from a fast clock; odd phrases, ids
and device names; replies that dripped, redirected, asked for an hour's pause or weren't JSON; files
that were cut short, piped in or reached through a link; a second worker; a closed log; 200,000
checkpoints; and 150 trips killed about once a second. Only these two went wrong.

### Bugs
**1. With a fast clock, a sign-off outranks a later message, and the hiker is dropped.**
- Input: Hana's clock is two minutes fast, which is allowed. She writes `Trip over` at 15:00 (dated
  15:02:00, received 15:10:00), and `going back for the tent` at 15:01 (dated 15:03:00, received
  15:01:10). Then she's silent. Both are in the reply that the worker gets at 18:00.
- Right answer: Ann is alerted at 18:30. The ticket says that "a hiker who has written something else
  since is still watched", and the device's own dates show which came last. The rule that a fast
  message counts "in every way" as written at its receipt does put the two in the other order, but
  it was made to spare false alarms, before a message could end the watch.
- What it did: it logged `signed off` and `ended` at 18:00, and alerted nobody. It's the same with a
  clock that's 90 s fast, and a sign-off that takes five minutes. With a true clock, Ann is alerted.

**2. Another text from the sign-off's very moment doesn't undo it, if it arrives in a later round.**
- Input: Ann is alerted at 12:30, and her all-clear gets a 500 until 12:50, which keeps the trip open.
  `Trip over` is dated 12:40:00 and arrives at 12:41. `no wait, going back` is also dated 12:40:00, as
  on a device that dates by the minute, and arrives at 12:45. Then Hana is silent.
- Right answer: Ann is alerted at 18:30. NOTES.md says that "any other text that counts as written at
  the same time or later" undoes a sign-off, unless the trip has ended.
- What it did: it ended the trip at 12:50, and nobody was alerted again. If the two arrive together,
  or the second is dated a second later, Ann is alerted.

### For the owner to decide
I saw each of these. They follow the rules as written, but could hurt someone.
1. **A sign-off ends the trip without waiting out the grace period.** After `Trip over` at 15:00,
   `broken leg` is written at 17:50 and arrives at 18:05. The trip ended at 18:00, so nobody hears.
2. **A misdated message doesn't undo a sign-off.** `broken leg`, received after the sign-off but dated
   121 s after its receipt, is ignored, and the trip ends. This is open in NOTES.md.
3. **A new trip can be signed off by the last one's message.** If Hana goes back out, and her new plan
   keeps the old `starts` and phrase, it ends at its first checkpoint with no alarm. Nothing warns.
4. **A sign-off that's heard late leaves the alarm going,** even if it was in time and only the
   message service was down. The log says `signed off`, but the alerts don't, and no all-clear
   follows an acknowledgment. This is open in NOTES.md. If the alarm was for 12:00, the alerts go on
   to name the canceled 18:00 checkpoint.
5. **With no `starts`, a sign-off before the first checkpoint gives a false alarm.** This is open in
   NOTES.md. `add` takes such a trip without a word, as it does a phrase with U+FFFD that can't work.
6. **An all-clear can quote the good news and leave out the bad.** `all fine` and then `broken leg`
   are dated 40 s apart by a fast clock, and received together. They count as a tie, and Ann is told
   `all fine`. With a true clock, she's told `broken leg`.
7. **`end --safe` says "Anyone who was alerted will be told",** but a contact who has had an all-clear
   gets nothing, even if it said `broken leg`.
8. **An alarm that's acknowledged over 72 hours after the last checkpoint ends the trip at once.** The
   hiker's next message gives no all-clear, though a search may just have begun.
9. **Damaged progress loses the all-clears.** Ann was alerted, the file was cut short, and Hana checked
   in. The trip ended, and Ann was never told.
10. **The next renter's message is sent as the hiker's all-clear,** unless the operator has ended the
    trip. README.md warns of this.

## 2027-01-06, at cab5fbf
This review left the order of sign-offs to the one above, and looked at the connections, the services'
replies and what an operator does. I ran the built worker against fake services, mostly with a short
poll, wait and grace period. The times below are moved to a trip with a checkpoint at 12:00, and the
contacts Ann, Bo and Cy.

I tried HTTPS with an expired certificate and an unread log, handshakes that hang, a TLS helper that
was killed or missing, and calls and notices that hang with few descriptors; idle connections that
were silently dropped; rate limits; replies that were chunked, gzipped, cut short or had no length;
odd 422s, ages, acknowledgments, times and JSON; racing `add`s; a data folder that was moved and
restored in use; an upgrade from de152cd during an alarm; `nohup`; and 100 trips stopped 36 times by
SIGTERM or SIGINT. Only this one went wrong.

### Bugs
**1. Over HTTPS, an accepted alert counts as failed if its reply ends by closing the connection, so
the whole list is alerted at once.**
- Input: the default poll and wait, and Hana is silent. `ALERTS_URL` is https. The service accepts
  every alert with a 200 and a whole body, such as `{"age_seconds": 0}`. It gives no Content-Length,
  and then closes the connection without TLS's close_notify. Python's own `http.server` does that
  when it's wrapped by `ssl`.
- Right answer: Ann is alerted at 12:30, Bo at 12:45 and Cy at 13:00, by rule 4 in NOTES.md. No reply
  was lost, and each is the one that README.md asks for. The worker takes an acknowledgment from that
  same service, in a reply that ends the same way.
- What it did: Ann's alert went out at 12:30, but every round logged `can't alert Ann: the response
  was incomplete`. Bo and Cy were both alerted at 12:35, in the same second, and were logged as
  failures too. With a Content-Length, or over plain HTTP, Ann keeps her turn.

### For the owner to decide
I saw each of these. They follow the rules as written, or lie outside them, but could hurt someone.
1. **Bad news is easily lost, even with a true clock.** Contacts never see `broken leg` if:
   - it's written at 11:59. The alert gives only its time.
   - it's written and received at 12:10. That's a check-in, so nobody is told anything.
   - it arrives during an alarm, along with a newer message that has no text. The all-clear then
     quotes nothing.
   - it arrives just after the all-clear for an older `running late`.
2. **The 72 hours drop an all-clear even if the hiker wrote in time.** Ann acknowledges, and Hana
   writes within the 72 hours, but the worker or the message service is down from then until they're
   over. The log says that "no message has come", and Ann's last word is "This is not an all-clear".
   `end --safe` is then refused. Rule 11 in NOTES.md doesn't name this exception.
3. **A signed-off trip can end while its messages can't be fetched.** A failing all-clear keeps it
   open, the message service goes down, and Hana writes `going back`. If the all-clear is accepted
   before that service recovers, the trip ends, and her next checkpoint isn't watched.
4. **A wrong `ALERTS_TOKEN` only shows when a hiker is overdue.** The service isn't called before
   that, so the worker looks healthy. Then every alert gets a 401, which is only logged.
5. **A plan that's deleted by hand and added again isn't the one that's watched.** The operator
   removes trips/ridge.json while the worker runs, and adds it with one more checkpoint. `add` says
   `Added`, but the worker ends the trip by the old plan, and the new checkpoint raises no alarm.
6. **One badly encoded message hides all the others.** An old text with a raw tab in it makes the
   reply invalid JSON. Hana's check-in isn't seen, and Ann's alert says that the service can't be
   reached. Likewise, an acknowledgment with a null `by` or a garbled `at` never stops the alerts.
7. **With a clock that's three minutes fast, the alert says "No message from them has been seen",**
   though one was received minutes ago. Only the log says that it was ignored.
8. **Failing notices can use up a rate limit that alerts share.** With 100 all-clears getting a 500,
   and a service that takes 60 calls in any minute, another trip's alert got 429s, and went out 62 s
   later than it otherwise did, at the default poll. Rule 12 allows a minute. The other limits that I
   tried cost about 30 s at most.
9. **A hangup stops the worker with exit code 0, and logs nothing.** A service manager that only
   restarts after a failure would leave it down. Under `nohup`, it goes on.
