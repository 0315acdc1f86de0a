# Reviews

## 9 January 2027, of a6e3034

Two bugs, both in what the page tells the desk. I found no lost data, wrong discount, wrong move or leak between clients.

"The usual day" is the ticket's. Mia works 09:00–13:00 on Tuesday, Ann has 10:00 and offers 09:00 for £5, and Bo has 11:30 and offers 12:30 for £3.

### Bugs

**1. The desk is told "Nobody was moved or booked" after two clients were moved and the caller was booked.**

- Input: On the usual day, search for 180 minutes at £95, choose 09:30, and type Cy. Press "Move and book", on a connection that delivers the request but loses the replies for a minute. In a scene, that's `tab.set_network(:lost_reply(20))`, the click, `wait(60s)`, `tab.set_network(:ok)` and `wait(10s)`. The dialog says "This may or may not have been saved. Please check." Add Cy's email address, and press again.
- Right answer: The dialog mustn't say that nothing happened, or treat the way as refused. Ann is now at 09:00, Cy at 09:30 and Bo at 12:30, and £8 has been given.
- What it did: It said "Nobody was moved or booked. Your earlier try may have been saved, so this one wasn't sent. Please check, and try again if you still need to." Its only button is "See the fresh list", which gave "There's no way to fit them in". So the desk would turn away a caller who is booked.
- With 60 minutes at 09:00 and "Book", the fresh list has other starts. Booking 10:30 from it left Cy with both 09:00 and 10:30, with no further warning.
- Pressing again with nothing changed works properly.

**2. An appointment's dialog shows offered times that have run out.** This is minor, since those moves are neither suggested nor accepted.

- Input: On the usual day, Ann offers 09:00 and 12:30 for £5. The desk opens her appointment on Tuesday at 08:30, on Tuesday at 09:30, and on Wednesday.
- Right answer: Just 12:30 the first time, and then no offer. NOTES.md says that an offer's "times drop out as they become too soon". Her own page shows just 12:30, and then "This time is settled."
- What it did: Each time, it said "Would move for £5 off, to 09:00, 12:30. Changing anything but the name ends this offer", with "End it now".

### For the owner to decide

NOTES.md or README.md allows each of these. I tried them, and they could hurt someone, the first most of all.

1. **A client who is booked can be told last that they're cancelled.** The desk cancels 21:00 and books the same client for 21:00 again, and the relay defers the cancellation once (450). "You're booked for 21:00" went at once, and "Your appointment at 21:00 on Tuesday 12 January is cancelled" five minutes later. Letters about different appointments may arrive in any order.
2. **Cancelling and booking again takes away an earned discount.** That's what the desk is told to do when a moved client needs another address. Ann, who had moved for £5 off, then paid £30 and had no history. Nothing warns the desk.
3. **A day off can be sold.** Cancel all of a Tuesday's appointments, and take Tuesday out of Mia's usual week. The search still lists five 180-minute starts with her, since a day that has ever been booked keeps its hours.
4. **A way can put the caller in two rooms at once.** Cy had 10:00–10:30 with Eve, and was fitted in with Mia for 09:30–12:30 under the same address, with no warning. £8 was given for it.
5. **A new currency rewrites what clients asked for and earned.** After a change to rupees, Ann's line read "₹5 off", and Bo's offer for £3 was accepted for ₹3.
6. **A new time zone can bring back an offer that had run out.** At 09:30 Ann's page said "This time is settled", with no Withdraw. The manager changed London to New York, and the desk could then move her to 09:00.
7. **An hour's notice can be minutes as the clocks go forward.** At 00:57 on 28 March, a move to 02:00 was accepted, which was three minutes away. It needs a therapist who works at night.
8. **A client who has moved and come back for nothing loses their history with a new address.** That's the open question in NOTES.md.

### What else I tried

- On the built server: odd addresses in booking, joining and mail; joining while invited or disabled; a receptionist inviting or withdrawing a manager; and ADMIN_EMAIL set to an existing account. A small real relay refused, deferred or stalled some letters, and the others went at once.
- A year for six therapists, with 26,280 appointments and 3,240 offers of every time. The slowest query that I timed took 0.24 s, and the board was the same after a restart.
- In scenes: an offer or an appointment that changes under an open dialog, a withdrawal that loses to Accept, a therapist removed during a search, reloading and Back with unsaved typing, amounts such as 25,50 and 1,200, odd dates, and random steps as the desk and as a client.
- Pictures of the board, an appointment's history and the client's page on a phone, with 100-character names.
- I didn't repeat the project's tests of crashes, simultaneous callers or old data.

## 9 January 2027, a second review, of 10fcaf6

The code is as it was for the review above, so I looked where that didn't: upgrades from earlier releases, crashes, simultaneous callers, and the built page in a real browser. I found two bugs, and both need an upgrade to show. I found no lost data, wrong discount or wrong move.

### Bugs

**1. After an upgrade, a moved client's last letter can give her old time.** This needs a letter that's still waiting from one of the first two releases (db01962 or ffc8412). Those from a5f08e7 and 3443496 were replaced properly.

- Input: Build ffc8412, and book Ann for 10:00 on Tuesday while the relay answers 451. Stop it, let the relay work, and start today's build on the same data. Ann offers 09:00 for £5, and the desk accepts.
- Right answer: Her last letter says 09:00. That's rule 11, and NOTES.md also says that a later letter replaces one that's still waiting. Its only exception for an earlier release's letter is that it keeps its wording.
- What it did: "We've moved you to 09:00" came at once, and "You're booked for 10:00" five minutes later. She would come an hour late, and nobody is warned.

**2. On a page that was open during the upgrade, a moved client can't withdraw, and isn't told what to do.** This is minor, since reloading cures it. It happens on upgrading from the last release.

- Input: Build 3443496. On the usual day, accept Ann's move, and have her offer 12:30 for £2. With her page open, restart on today's build, wait 90 seconds, and press Withdraw.
- Right answer: The offer is withdrawn, or she's told to reload. Bo, who hasn't moved, is told "This page is out of date. Please reload it."
- What it did: Each press said `seen.appointment: breaks a rule on "details", "start", "booked_start", "discount", "offer" and "history"`. Her page still followed changes, so it didn't look out of date. The offer stood, and the desk then moved her to 12:30.
- Her "Post offer" says the same, and so does the desk's "Cancel it" on a moved appointment.

### For the owner to decide

No rule forbids these. I tried them, and they could hurt someone, the first most of all.

1. **One caller's appointment can go to the caller before them.** In "Fit someone in", type Ann's name and address, and press Cancel. Search for another treatment for the next caller, Di, and choose a time. The dialog still has Ann's name and address. I typed Di's name and pressed Enter, and Ann was mailed Di's treatment and time. The address is on show, but it's optional and easy to pass over.
2. **Changing therapist tells the client that she's cancelled.** The desk books Ann with Eve for 10:00, and then cancels her 10:00 with Mia. Her last letter is "Your appointment at 10:00 on Tuesday 12 January is cancelled", which names no therapist. Unlike the first item in the review above, this happens with a relay that works.
3. **The desk isn't told when a move's letter is refused.** Accept said "we'll email them", and the relay answered 550. The board showed Bo as moved, and only the server's log had the failure. He would come at his old time, which the desk is about to sell.
4. **A removed therapist's appointments look as if they're going ahead.** Ann gets no letter, and her page still says "Legs with Eve". Eve's column has her hours and a paler free stretch, but doesn't say that she has gone.
5. **Removing a therapist by mistake can't be undone.** Adding Eve again gives her a second, empty diary. The search then sold her 09:00–13:00, over Ann's 10:00 in the first.

### What else I tried

- Upgrades from five earlier releases, each built from its commit and then killed. The data had one move and two, a move for nothing, open offers, a disabled client, a removed therapist and a waiting letter. Every "Earlier" line was right, and the lapsed offers ended. The last release refused today's data, and left it whole.
- Five desks and four clients at once on the built server, which was killed 40 times. They saved about 650 accepted moves, 450 ways and 9,000 offers and withdrawals. After each kill, every confirmed Accept had its line, unless it had been cancelled since.
- A second server on the same data was refused, and so was a journal that was cut short. Two managers demoted each other at once 60 times, and one was always left.
- In Chromium, with real clicks and keys: double clicks, typing dates, the hours and settings forms, two desks editing one appointment, an offer that's replaced while Accept asks, eight tabs at once, joining, resetting a password, Back after signing out, and being demoted or disabled with the board open.
- Also in Chromium: amounts in four locales, odd pence, and markup in names and treatments. A client's server-drawn page, live updates and mail headers had nothing about anyone else.
- Six therapists with 24 appointments a day, all offering every time. A fortnight's search took 0.75 s.
- I couldn't try the Dockerfile, out/backup or a release's `--verify`, which need tools that weren't installed.
