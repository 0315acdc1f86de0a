# Reviews

## 9 January 2027, of a6e3034

Two bugs, both in what the page tells the desk. I found no lost data, wrong discount, wrong move or leak between clients.

"The usual day" is the ticket's. Mia works 09:00–13:00 on Tuesday, Ann has 10:00 and offers 09:00 for £5, and Bo has 11:30 and offers 12:30 for £3.

### Bugs

**1. The desk is told "Nobody was moved or booked" after two clients were moved and the caller was booked.**

- Input: On the usual day, search for 180 minutes at £95, choose 09:30, and type Cy. Press "Move and book", on a connection that delivers the request but loses the replies for a minute. In a scene, that's `tab.set_network(:lost_reply(20))`, the click, `wait(60s)`, `tab.set_network(:ok)` and `wait(10s)`. The dialog says "This may or may not have been saved. Please check." Add Cy's email address, and press again.
- Right answer: The dialog mustn't say that nothing happened, or treat the way as refused. Ann is now at 09:00, Cy at 09:30 and Bo at 12:30, and £8 has been given.
- What it did: It said "Nobody was moved or booked. Your earlier try may have been saved, so this one wasn't sent. Please check, and try again if you still need to." Its only button is "See the fresh list", which gave "There's no way to fit them in". So the desk would turn away a caller who is booked.
- With 60 minutes at 09:00 and "Book", the fresh list has other starts. Booking 10:30 from it left Cy with both 09:00 and 10:30, with no further warning.
- Pressing again with nothing changed works properly.

**2. An appointment's dialog shows offered times that have run out.** This is minor, since those moves are neither suggested nor accepted.

- Input: On the usual day, Ann offers 09:00 and 12:30 for £5. The desk opens her appointment on Tuesday at 08:30, on Tuesday at 09:30, and on Wednesday.
- Right answer: Just 12:30 the first time, and then no offer. NOTES.md says that an offer's "times drop out as they become too soon". Her own page shows just 12:30, and then "This time is settled."
- What it did: Each time, it said "Would move for £5 off, to 09:00, 12:30. Changing anything but the name ends this offer", with "End it now".

### For the owner to decide

NOTES.md or README.md allows each of these. I tried them, and they could hurt someone, the first most of all.

1. **A client who is booked can be told last that they're cancelled.** The desk cancels 21:00 and books the same client for 21:00 again, and the relay defers the cancellation once (450). "You're booked for 21:00" went at once, and "Your appointment at 21:00 on Tuesday 12 January is cancelled" five minutes later. Letters about different appointments may arrive in any order.
2. **Cancelling and booking again takes away an earned discount.** That's what the desk is told to do when a moved client needs another address. Ann, who had moved for £5 off, then paid £30 and had no history. Nothing warns the desk.
3. **A day off can be sold.** Cancel all of a Tuesday's appointments, and take Tuesday out of Mia's usual week. The search still lists five 180-minute starts with her, since a day that has ever been booked keeps its hours.
4. **A way can put the caller in two rooms at once.** Cy had 10:00–10:30 with Eve, and was fitted in with Mia for 09:30–12:30 under the same address, with no warning. £8 was given for it.
5. **A new currency rewrites what clients asked for and earned.** After a change to rupees, Ann's line read "₹5 off", and Bo's offer for £3 was accepted for ₹3.
6. **A new time zone can bring back an offer that had run out.** At 09:30 Ann's page said "This time is settled", with no Withdraw. The manager changed London to New York, and the desk could then move her to 09:00.
7. **An hour's notice can be minutes as the clocks go forward.** At 00:57 on 28 March, a move to 02:00 was accepted, which was three minutes away. It needs a therapist who works at night.
8. **A client who has moved and come back for nothing loses their history with a new address.** That's the open question in NOTES.md.

### What else I tried

- On the built server: odd addresses in booking, joining and mail; joining while invited or disabled; a receptionist inviting or withdrawing a manager; and ADMIN_EMAIL set to an existing account. A small real relay refused, deferred or stalled some letters, and the others went at once.
- A year for six therapists, with 26,280 appointments and 3,240 offers of every time. The slowest query that I timed took 0.24 s, and the board was the same after a restart.
- In scenes: an offer or an appointment that changes under an open dialog, a withdrawal that loses to Accept, a therapist removed during a search, reloading and Back with unsaved typing, amounts such as 25,50 and 1,200, odd dates, and random steps as the desk and as a client.
- Pictures of the board, an appointment's history and the client's page on a phone, with 100-character names.
- I didn't repeat the project's tests of crashes, simultaneous callers or old data.
