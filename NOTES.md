# Notes

## Open questions

- **Does time that has passed count as free?** We say no, since it can't be sold. On the day itself, a free stretch is measured from the next quarter hour on.
- **How late may a client be moved?** The brief doesn't say. We ask for an hour's notice of both the old time and the new one, so that nobody is moved while they're on their way.
- **May the desk change an appointment's time without an offer?** We say no. If a time was entered wrongly, or a client rings to change it, the desk cancels the appointment and books another.
- **May a client be moved twice?** Yes, if they post a new offer. The second discount is added to the first.

## Rules that always hold

Who may do what:

- A **visitor** sees only the sign-in screen. Anyone may join, and is then a client.
- A **client** sees the appointments that were booked under their own email address, with the current time and discount of each. They post, change and withdraw their own offers.
- A **receptionist** sees every diary, books, edits and cancels appointments, accepts moves, and keeps the therapists, their hours and the treatments.
- A **manager** does all that, gives out roles, and sets the studio's name, currency and time zone.

The rules:

1. A move is suggested, or accepted, only if it overlaps nothing and lengthens that therapist's largest free stretch.
2. A client is moved only to a time that they currently offer, and gets exactly the discount that they asked for.
3. A client never sees anyone else's appointment, and can't work out which times are taken by trying them.
4. Only the client can post an offer for their appointment. The desk can't do it for them.
5. A therapist never has two appointments at once, or one outside their hours or in their break.
6. Nobody is moved with less than an hour's notice.
7. Discounts never add up to more than the price.
8. Only the desk books, edits, cancels or moves an appointment.
