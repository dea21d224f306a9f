# Reviews

## 2027-01-06, at 6954b7d
I ran the built worker against fake services, with a short poll, wait and grace period. The times
below are moved to a trip that starts at 06:00, has checkpoints at 12:00 and 18:00, and has the
`sign_off` `Trip over`.

I tried sign-offs that were late, tied, misdated, oddly spaced or from a fast clock; odd phrases, ids
and device names; replies that dripped, redirected, asked for an hour's pause or weren't JSON; files
that were cut short, piped in or reached through a link; a second worker; a closed log; 200,000
checkpoints; and 150 trips killed about once a second. Only these two went wrong.

### Bugs
**1. With a fast clock, a sign-off outranks a later message, and the hiker is dropped.**
- Input: Hana's clock is two minutes fast, which is allowed. She writes `Trip over` at 15:00 (dated
  15:02:00, received 15:10:00), and `going back for the tent` at 15:01 (dated 15:03:00, received
  15:01:10). Then she's silent. Both are in the reply that the worker gets at 18:00.
- Right answer: Ann is alerted at 18:30. The ticket says that "a hiker who has written something else
  since is still watched", and the device's own dates show which came last. The rule that a fast
  message counts "in every way" as written at its receipt does put the two in the other order, but
  it was made to spare false alarms, before a message could end the watch.
- What it did: it logged `signed off` and `ended` at 18:00, and alerted nobody. It's the same with a
  clock that's 90 s fast, and a sign-off that takes five minutes. With a true clock, Ann is alerted.

**2. Another text from the sign-off's very moment doesn't undo it, if it arrives in a later round.**
- Input: Ann is alerted at 12:30, and her all-clear gets a 500 until 12:50, which keeps the trip open.
  `Trip over` is dated 12:40:00 and arrives at 12:41. `no wait, going back` is also dated 12:40:00, as
  on a device that dates by the minute, and arrives at 12:45. Then Hana is silent.
- Right answer: Ann is alerted at 18:30. NOTES.md says that "any other text that counts as written at
  the same time or later" undoes a sign-off, unless the trip has ended.
- What it did: it ended the trip at 12:50, and nobody was alerted again. If the two arrive together,
  or the second is dated a second later, Ann is alerted.

### For the owner to decide
I saw each of these. They follow the rules as written, but could hurt someone.
1. **A sign-off ends the trip without waiting out the grace period.** After `Trip over` at 15:00,
   `broken leg` is written at 17:50 and arrives at 18:05. The trip ended at 18:00, so nobody hears.
2. **A misdated message doesn't undo a sign-off.** `broken leg`, received after the sign-off but dated
   121 s after its receipt, is ignored, and the trip ends. This is open in NOTES.md.
3. **A new trip can be signed off by the last one's message.** If Hana goes back out, and her new plan
   keeps the old `starts` and phrase, it ends at its first checkpoint with no alarm. Nothing warns.
4. **A sign-off that's heard late leaves the alarm going,** even if it was in time and only the
   message service was down. The log says `signed off`, but the alerts don't, and no all-clear
   follows an acknowledgment. This is open in NOTES.md. If the alarm was for 12:00, the alerts go on
   to name the canceled 18:00 checkpoint.
5. **With no `starts`, a sign-off before the first checkpoint gives a false alarm.** This is open in
   NOTES.md. `add` takes such a trip without a word, as it does a phrase with U+FFFD that can't work.
6. **An all-clear can quote the good news and leave out the bad.** `all fine` and then `broken leg`
   are dated 40 s apart by a fast clock, and received together. They count as a tie, and Ann is told
   `all fine`. With a true clock, she's told `broken leg`.
7. **`end --safe` says "Anyone who was alerted will be told",** but a contact who has had an all-clear
   gets nothing, even if it said `broken leg`.
8. **An alarm that's acknowledged over 72 hours after the last checkpoint ends the trip at once.** The
   hiker's next message gives no all-clear, though a search may just have begun.
9. **Damaged progress loses the all-clears.** Ann was alerted, the file was cut short, and Hana checked
   in. The trip ended, and Ann was never told.
10. **The next renter's message is sent as the hiker's all-clear,** unless the operator has ended the
    trip. README.md warns of this.
