# Notes

## Open questions

None.

## Rules that always hold

Who may do what:

- A **visitor** sees only the sign-in screen. Anyone may join, and is then a client.
- A **client** sees the appointments that were booked under their own email address, with the current time and discount of each. They post, change and withdraw their own offers. Staff can do the same for their own appointments.
- A **receptionist** sees every diary, books, edits and cancels appointments, accepts moves, fits callers in, ends offers, invites and disables clients, and keeps the therapists, their hours and the treatments.
- A **manager** does all that, gives out roles, and sets the studio's name, currency and time zone.

The rules:

1. A move is suggested, or accepted, only if it overlaps nothing and lengthens that therapist's largest free stretch. That includes the client's own appointments with other therapists. Each of a way's moves is judged at the point when it's made, so the caller's booking may then leave that stretch shorter than before.
2. A client is moved only to a time that they currently offer, and gets exactly the discount that they asked for. The desk changes no time without an offer: it cancels the appointment and books another.
3. A client never sees anyone else's appointment, on a page or in a letter, and can't work out which times are taken by offering them. Nothing that they're sent depends on one, apart from what's listed under "What a client can learn". So their own moves never name a caller, or say whether there was one.
4. Only the client can post an offer for their appointment. The desk can't do it for them.
5. A therapist never has two appointments at once, or one outside their hours or in their break.
6. A move needs an hour's notice of both the old time and the new one. That's on the studio's clock, even on the night that it changes.
7. A second discount adds to the first, and they never add up to more than the price.
8. Only the desk books, edits, cancels or moves an appointment.
9. Nothing passes from one client to another. An appointment that's put under another address is as if newly booked, with no history, so one that stands moved or discounted keeps its address. To change that, the desk cancels it and books again.
10. Nobody is moved while they're disabled.
11. Once mail gets through, an address's last letter about a coming appointment has its latest news, and nothing of another client.
12. A way's moves, booking and letters are saved together or not at all.
13. No start that has a way is left out of a search, or shown dearer than it need be.
14. An appointment's lines lead from its first time to its current one, and their discounts add up to its discount.
15. A move and its line are saved together or not at all.
16. Once mail gets through, a client's last letter about a day never leaves them thinking that a standing appointment is cancelled, or at another time.
17. The desk is told that nobody was moved or booked only when that's true.

What a client can learn:

- Whatever the desk does with their own appointment. Being booked or moved shows that the time was free, and being moved shows that it lengthened the largest free stretch. Being booked outside the hours that they're shown suggests that the day was booked before the usual week changed.
- The therapist's usual hours for that day, and any that the desk has saved for it, which the desk may have chosen to fit other bookings.
- On a day that was saved before appointments kept their usual hours (saved/0002), its hours count as the desk's own. So such a day keeps them even when it's empty, and can still show that it was booked or changed before the usual week was.

## Other rules

- A move stays on the same day, with the same therapist.
- A client may offer any quarter hour at which their appointment would fit the therapist's hours, whether or not it's taken. Those are the usual week's as it was when that client was booked, until the desk saves the day's hours. One discount covers all the times in an offer, and may be nothing.
- An offer ends when it's accepted, withdrawn or ended by the desk, or when the desk changes the appointment's email, treatment, length or price. Its times drop out as they become too soon.
- Disabling anyone ends all of their offers, and enabling them brings none back. Their appointments, times and earned discounts stay.
- An accepted move can't be undone, unless the client offers their old time.
- Each move adds one **line** to its appointment's history, with the old time, the new time and that move's own discount, even if that's nothing. Nothing else adds one. Each of a way's moves also records the caller's name, treatment and start, which only the desk is shown.
- A line stays as it was written, whatever becomes of the caller, and when the appointment is corrected under the same address. Cancelling an appointment drops its history. One that's back at its first time with nothing off may still be put under another address, which drops its history too.
- The lines are listed oldest first, when the desk opens the appointment and on its client's page, even once it's over. One that has never moved has no list.
- An appointment that stood moved or discounted before lines were kept starts with one marked "Earlier", from its first time to the time that it had then, for all that it had earned. One that was back at its first time with nothing off starts with none.
- If the offer or the gain changes while the desk is deciding, Accept is refused, and they look again.
- Suggestions are listed by greatest gain, and then by smallest discount. A client's times are listed by greatest gain, and then by least change.
- A **way** to fit a caller in is a therapist, a day and a start on a quarter hour, with no move, one or two in that diary. The first move is one that the board suggests now, and the second one that it would suggest next. The caller's whole appointment is then in free time. A way costs what its moves ask, leaving out discounts that were earned earlier.
- A search covers up to 14 days from today on, and one therapist or any, but never one who has been removed. Its earliest and latest start are both included, and either may be left blank. It changes nothing, and leaves out a way that costs more than the caller's price.
- Each start is listed once, with its cheapest way, then the one with fewest moves, then the one that shifts clients by the fewest minutes. Starts are grouped by therapist and day, cheapest first and then earliest. Groups go by their cheapest cost, then by day, then in the board's order.
- A list stays as it was found until the desk searches again or is refused, and is hidden while the fields ask for something else.
- Booking a way gives each moved client what Accept would, and books the caller at the full price. It's refused if a move's client, times or discount, or the caller's time, can't be had as shown, or if that start now has a cheaper way. The desk is told why and gets a fresh list. Nothing else stops it, not even a changed gain or a corrected name. A move that has become needless is still made, so long as the board would suggest it and no way is cheaper. Cancelling the caller undoes no move.
- A caller's name and address are kept only after a refusal, whether the desk then presses "See the fresh list" or Escape, and only for the next way that's chosen from that list. Closing the dialog in any other way, or pressing "Find times", forgets them.
- Once a try to book a way may have been saved, the dialog says that the caller may already be booked, and offers that day's board. No later press is called refused, or brings a fresh list, and pressing again with nothing changed repeats the same try. That goes for any other way that's chosen from the same list, until the desk searches again.
- Time that has passed isn't free. On the day itself, a free stretch is measured from the next quarter hour on.
- A break isn't free time, and splits a free stretch. A therapist has at most one a day.
- An appointment lasts from 5 to 480 minutes, and may start at any minute. It needs no email address, but without one nobody can offer to move it.
- The desk may book one address with two therapists at once, as for a parent and a child.
- A day that has passed takes no bookings, hours or moves. Its appointments can still be corrected or cancelled. If it was ever booked, it shows the hours that it was last booked with or given.
- A day from today on follows the therapist's usual week whenever it has no appointments, and no hours that the desk has saved. While it has an appointment, it keeps the hours that it had when that was booked. So a client who is booked after the usual week has changed may be shown other hours than the board has, or none. While any appointment that could still be offered is, the board says so in that therapist's column, and the desk can save the day's hours from there, which shows them to all of its clients. That counts each appointment with an address and an hour's notice, even if its client hasn't joined or is disabled. Clients see no such notice.
- A therapist who is removed keeps their appointments, but takes no bookings, offers or moves. The offers on those appointments end. Their clients still see them, with any discount, and are told that they can't be moved here. No later letter asks for an offer on one.
- A client is emailed when an appointment that hasn't begun is booked, moved, cancelled or put under their address.
- They also get one letter when it's given a new treatment, length or price, and none for a new name. That letter and a move's each give the treatment, therapist, day, time, length, price, discount and amount to pay. An edit's says so if it ended their offer, or replaces a waiting letter that said so.
- A renamed therapist or a new currency isn't mailed, and a waiting letter keeps the old one.
- A client is emailed about an offer's end only if an edit ends it. When the desk ends it by hand, disables them or removes the therapist, only their page shows that.
- When its address is changed or removed, the old address gets the letter for a cancellation, even if no other has reached it. That gives only the day and time, since an address may have been mistyped.
- If the address still has coming appointments that day when a cancellation is sent, its subject says that they're still booked, and it gives the time and therapist that each has then. It still gives only the day and time of the cancelled one.
- For each address, a later letter about an appointment replaces one that's still waiting. Cancelling or readdressing one that has begun just drops it. Otherwise a letter is sent however late, or given up after the relay has failed for three days. Letters about different appointments may arrive in any order, but an address's letters leave one at a time. One that an earlier release queued keeps its wording, unless it's a cancellation that has to say what's still booked, or README.md's rule for the first two releases drops or replaces it.
- Nobody can join or be invited with an address that the desk couldn't book, such as zoë@example.com, and it's sent no mail. An account that already has one still signs in and resets its password. ADMIN_EMAIL is neither joined nor invited, so it may be any address.
- Times are on the studio's clock, which starts as London's, and prices start in pounds. Changing either converts nothing.
