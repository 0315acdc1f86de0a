# Notes

## Open questions

None.

## Rules that always hold

Who may do what:

- A **visitor** sees only the sign-in screen. Anyone may join, and is then a client.
- A **client** sees the appointments that were booked under their own email address, and posts, changes and withdraws their own offers. Staff can do the same for their own appointments. Nobody can post an offer for someone else.
- A **receptionist** works the desk. Only the desk sees the diaries, books, edits, cancels and moves appointments, fits callers in, ends other people's offers, invites and disables clients, and keeps the therapists, their hours and the treatments.
- A **manager** does all that, gives out roles, and sets the studio's name, currency and time zone. Managers can demote or disable each other.

A **way** to fit a caller in is a therapist, a day and a start on a quarter hour, with up to two moves in that diary that leave the caller's time free. The first is one that the board suggests now, and the second one that it would suggest next. A **line** is the record of one move in an appointment's history.

1. A move is suggested, or made, only if it overlaps nothing and lengthens that therapist's largest free stretch. That includes the client's own appointments with other therapists. Each of a way's moves is judged when it's made, so the caller's booking may then shorten the stretch.
2. A client is moved only to a time that they currently offer, and gets exactly the discount that they asked for. The desk changes no time without an offer: it cancels the appointment and books another.
3. Nobody is moved while they're disabled, or without an hour's notice, on the studio's clock, of both the old time and the new one.
4. A therapist never has two appointments at once, or one outside their hours or in their break.
5. An appointment's lines lead from its first time to its current one. Their discounts add up to its discount, which is never more than the price.
6. A move and its line are saved together or not at all, and so are a way's moves, booking and letters. The desk is told that nobody was moved or booked only when that's true.
7. No start that has a way is left out of a search, or shown dearer than it need be.
8. Nothing passes from one client to another. An appointment that's put under another address is as if newly booked, so one that stands moved or discounted keeps its address.
9. A client never sees anyone else's appointment, on a page or in a letter, and can't work out which times are taken by offering them. Their own moves never name a caller, or say whether there was one. Nothing that they're sent depends on another appointment, apart from what's listed next.
10. Once mail gets through, an address's last letter about a coming appointment has its latest news. Its last about a day never leaves them thinking that a standing appointment is cancelled, or at another time.

What a client can learn:

- Whatever the desk does with their own appointment. Being booked or moved shows that the time was free, and being moved shows that it lengthened the largest free stretch. Being booked outside the hours that they're shown suggests that the day was booked before the usual week changed.
- The therapist's usual hours for that day, and any that the desk has saved for it, which it may have chosen to fit other bookings. The hours of a day that was saved before saved/0002 count as the desk's, so they can show that it was booked before the usual week changed.

## Other rules

### Appointments and hours

- Times are on the studio's clock, which starts as London's, and prices start in pounds.
- An appointment lasts from 5 to 480 minutes, and may start at any minute. It needs no email address, but without one nobody can offer to move it.
- A therapist has at most one break a day. Neither a break nor time that has passed is free, so on the day itself a free stretch is measured from the next quarter hour.
- A day has the hours that the desk has saved for it. Failing that, it follows the therapist's usual week while it's empty, and keeps the hours that it was booked with while it isn't.
- A day that has passed takes no bookings, hours or moves, though its appointments can be corrected or cancelled. If it was ever booked or given hours, it shows the last that it had.
- A client is shown the hours that the desk has saved for the day, or else the usual ones from when they were booked. While those differ from the day's for any appointment with an address and an hour's notice, the board says so, and offers to save the day's hours. That counts clients who haven't joined or are disabled.
- A therapist who is removed keeps their appointments, but takes no bookings, offers or moves. Their clients are told that they can't be moved here, and no later letter asks them for an offer.

### Offers and moves

- A move stays on the same day, with the same therapist. It can't be undone, unless the client offers their old time.
- A client may offer any quarter hour at which their appointment would fit the hours that they're shown, whether or not it's taken. One discount covers all the times in an offer, and may be nothing.
- An offer ends when it's accepted, withdrawn or ended by the desk, when its therapist is removed or its client disabled, or when the desk changes the appointment's email, treatment, length or price. Enabling a client brings none back. An offer's times drop out as they become too soon.
- Suggestions are listed by greatest gain, and then by smallest discount. A client's times are listed by greatest gain, and then by least change.
- The board tags and counts an appointment as moved while it's away from its first time, or has a discount.
- Each move adds a line with the old time, the new time and its own discount, even if that's nothing. A way's moves also record the caller's name, treatment and start, for the desk alone. A line stays as it was written until its appointment is cancelled or put under another address.
- An appointment's lines, if it has any, are listed oldest first, when the desk opens it and on its client's page, even once it's over. One that stood moved or discounted before lines were kept starts with one marked "Earlier", for all that it had earned.

### Fitting a caller in

- A search covers up to 14 days from today on, and one therapist or any. Its earliest and latest start are both included, and either may be left blank. A way costs what its moves ask, without any discounts that were earned earlier.
- Each start is listed once, with its cheapest way, then the one with fewest moves, then the one that shifts clients by the fewest minutes. Starts are grouped by therapist and day, cheapest first and then earliest. Groups go by their cheapest cost, then by day, then in the board's order.
- A list stays as it was found until the desk searches again or is refused, and is hidden while the fields ask for something else.
- A way is refused if a move's client, times or discount, or the caller's time, can't be had as shown, or if that start now has a cheaper way. The desk is told why and gets a fresh list. A changed gain, a corrected name or a move that has become needless doesn't stop it. Cancelling the caller later undoes no move.
- A caller's name and address are kept only after a refusal, however its dialog is then closed, and only for the next way that's chosen from the fresh list. Pressing "Find times" forgets them.
- Once a try to book a way may have been saved, the dialog says that the caller may already be booked, and offers that day's board. Until the desk searches again, no press for any way is called refused, and pressing again with nothing changed repeats the same try.

### Letters

- A client gets one letter when an appointment that hasn't begun is booked, moved, cancelled, put under their address, or given a new treatment, length or price. No other change is mailed, not even the end of an offer.
- A move's letter and an edit's each give the treatment, therapist, day, time, length, price, discount and amount to pay. An edit's says so if it ended their offer, or replaces a waiting letter that said so.
- An address that's changed or removed gets a cancellation, even if no other letter has reached it. A cancellation gives only the day and time, since the address may have been mistyped. If that address has coming appointments that day as it's sent, its subject says that they're still booked, and it gives the time and therapist that each has then.
- For each address, a later letter about an appointment replaces one that's still waiting, and cancelling or readdressing one that has begun just drops it. Otherwise a letter keeps its words, and is sent however late, or given up after the relay has failed for three days. An address's letters leave one at a time, in any order.
- At a start, each booking or move letter that the first two releases left waiting is matched to the appointment that its address has at the day and time that it gives. It's dropped if there's none, or if a later letter about that one is waiting. If its treatment and therapist don't match just one, each that it may be about gets a new letter instead.
- Nobody can join or be invited with an address that the desk couldn't book, such as zoë@example.com, and it's sent no mail. An account that already has one can sign in and reset its password, and ADMIN_EMAIL may be any address.
