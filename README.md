# Move Me for a Discount

This web app helps a waxing studio join the gaps in its day into time that's worth selling. The front desk enters each therapist's appointments. Flexible clients sign in, pick other times that they could start, and name the discount that they'd want. The board tries each offered move on its own, and shows how much longer the therapist's largest free stretch would be. The desk accepts the moves that are worth their price, and each client is emailed their new time and discount.

When a caller wants a time that isn't free, "Fit someone in" finds the starts that up to two moves would make room for, cheapest first. The moves and the caller's booking are saved together, so a discount is only given once the time is sold.

## Try it

Start the app from this folder, with no data/ from an earlier run. It prints its mail in the terminal, and sends none.

    ADMIN_EMAIL=you@example.com ADMIN_PASSWORD=a-long-password stet run --watch

1. When it says so, open http://127.0.0.1:8081, and sign in with that address and password. You're the manager, who also works the desk.
2. Press "Set up the studio" and then "Add a therapist". Name her Mia, set "Finishes" to 13:00, and save. She now works 09:00–13:00 on weekdays.
3. Open the Board, go to next week, and choose Tuesday. Press the + beside Mia, and book Ann, with the email ann@example.com, for Legs, 30 minutes, £30, at 10:00. Book Bo for the same at 11:30, with no email. Mia has three gaps of an hour each.
4. Open the same address in a private window, press "Create an account", and join as ann@example.com with the password anns-own-password. The code that it asks for is in the terminal, under "Your code to join".
5. As Ann, press "Offer to move", pick 09:00, ask for a discount of 5, and press "Post offer".
6. Back on the board, "Suggested moves" shows Ann going from 10:00 to 09:00, with "+1 h" and "£5 per hour gained". Press "Accept for £5", and then "Move".

The day's heading now ends "2 appointments · 1 moved, for £5 off". Ann's block is at 09:00, tagged "−£5", and the gap from 09:30 to 11:30 says "Largest free stretch 2 h". Ann's own page shows 09:00–09:30 and £25, and the terminal has her letter.

For a real studio, set its name, currency and time zone under Studio, and invite receptionists under People. NOTES.md has the rules in full.

## What the studio can rely on

These are proved, for every input, of what the server saves and answers.

- **A client is moved only as they offer.** They get a time from their current offer, and exactly the discount that they asked for. Both times are at least an hour away on the studio's clock, and nobody is moved while their account is disabled.
- **Every move helps.** When it's made, it lengthens the therapist's largest free stretch, and overlaps nothing, not even the client's own appointment with another therapist.
- **The board suggests every such move, and no other,** with the right gain, unless the day has passed or the therapist has been removed. Accept works just when the move is still as the desk saw it and the client isn't disabled, and it changes no other appointment.
- **"Fit someone in" misses nothing.** Within what was asked for, it lists every quarter-hour start that's free, or that up to two suggested moves would free, if the price covers their discounts. Each comes with its cheapest moves. Booking one gives those clients the times and discounts that were shown, books the caller at the full price, and changes no other appointment. It's refused if those can no longer be had, or if there are now cheaper ones.
- **An offer is the client's own.** Only they can post it, and it's saved with just the times and discount that they sent. They can change nothing else in a therapist's day. Removing a therapist ends the offers on their appointments.
- **Clients don't see each other.** A client is sent all of their own appointments. No answer about their appointments, offers or account depends on anyone else's booking, offer or move, however many offers they try. That doesn't cover signing in, how long an answer takes, or what NOTES.md lists under "What a client can learn".
- **Every move is on record.** It's added to the appointment's history as it's made, and never rewritten. An appointment that's put under another email address keeps no discount, offer or history.
- **Only staff change the therapists and treatments,** and only a manager changes the settings.

Double bookings, bookings out of hours and discounts above the price are also refused by a check that runs whenever data is saved or loaded.

## What's only tested

The proofs don't cover the page or a call that crashes, and they take the library that stores the data at its word. They also rest on four things that are only tested: the time on the studio's clock, the hours that a usual week gives a date, which hours a client is shown, and which account has which address and role.

- **The page** is tested by driving it against the real server. That includes lost replies, after which the desk mustn't be told that a booked caller isn't booked.
- **The mail** is tested on a simulated relay that fails and delays, and on a small real one without TLS or a login. One part is proved: given a cancellation's day, it finds just that address's coming appointments to call still booked.
- **The desk's entries** are tested to be saved as typed, on the appointment or with the moves that it chose. So is the end of an offer when its terms change or its client is disabled.
- **The order of suggestions and starts** is compared with a slow model, on random days. The reasons why a time doesn't help, and the treatment that a move makes room for, have plain tests.
- **Crashes, failing disks, simultaneous changes and data from earlier releases** are played in simulations.
- **Speed** is tested on the built server. Searching a busy fortnight for five therapists takes well under a second.

To check all of this yourself, run these. The tests need Node 22.15 or later, Python 3 and Chromium.

    stet prove
    stet test --scripts

## Known limits

- Cancelling an appointment and booking it again takes away its earned discount and its history, with no warning. That's also the only way to change the address of a client who stands moved or discounted.
- A client who has moved and come back for nothing loses their history if their address is changed.
- The desk can book a client, or fit them in, with two therapists at once, and isn't warned.
- When the desk opens an appointment, it still sees offered times that have become too soon. Those are never suggested or accepted.
- The desk isn't told when the relay refuses a letter, so a moved client may come at their old time. Only the server's log shows it.
- A relay that reorders letters after taking them can still put an out-of-date one last.
- A removed therapist's appointments look as if they're going ahead, and their clients get no letter.
- Removing a therapist can't be undone. Adding them again gives them a second, empty diary, in which the same times can be sold twice.
- A new currency converts nothing, so £5 off becomes ₹5 off. Nor does a new time zone, which can bring back an offer that had run out.
- On the night that the clocks go forward, an hour's notice can be only minutes.

Three more only follow an upgrade, and are at the end of this page.

## Finding your way

The server is in src/, the page in site/, and what both use in share/. Start with share/appointment.stet, src/diary.stet and src/trial.stet, and read AGENTS.md before you change anything. src/state.stet has the saved data, src/state_rules.stet has the rules for changing it, and src/access.stet says who sees what. src/ways.stet fits a caller in, and src/client_mail.stet is where the mail begins. src/routes.stet lists the files that the page calls, and the page starts in site/src/app.stet.

The page uses Stet's look, data tables, dialogs, menus, comboboxes, toasts and tooltips. It leaves out these parts:

- extra/sortable, since dragging an appointment would suggest that the desk can move it without an offer.
- MultiSelect and the range slider, since a client has to see all the times at once and may pick scattered ones, and a caller names exact times or none.
- extra/data_table for a search's results and an appointment's history, since each has one fixed order and nothing to sort.
- Tabs and extra/panes, since a move is previewed in the diary beside it, and the days are links with addresses of their own.

## Putting it online
Stet's pages are experimental.

For a hosting service, run `stet release --verify --target x86_64-linux-gnu` and then `stet deploy docker`, which adds a Dockerfile and out/backup. Ship everything in out/, and give it these settings. `stet doc DEPLOY BACKUPS` has the rest.
- HOST=0.0.0.0 serves other machines, and PORT is 8080 by default. HOSTS lists the names that people call it by, separated by commas, such as notes.example.com or a router's nas.lan or nas.fritz.box. The server refuses any other, apart from an address or a local name such as localhost.
- STET_BEHIND_PROXY=https says that a proxy in front of it handles TLS. With no proxy, as on a local network, set it to `none`. Passwords and cookies then travel unencrypted.
- DATA is the folder that it saves in, which has to be on a disk that lasts. After the first start, set DATA_THERE=1, so that it won't start empty if that disk is missing. Back it up with `out/backup --from FOLDER --to NEW_FOLDER`, and never with cp. Do that before moving on from a release that kept no histories, since it can't start on this one's data.
- ADMIN_EMAIL and ADMIN_PASSWORD add a manager. Use an address that's yours, since its mail can reset the password. If no manager can sign in, a new address adds another.
- SMTP is the mail relay's HOST:PORT, and SMTP_LOGIN is user:password@HOST if it needs a login. MAIL_FROM is the sender's address, and SITE_URL is where a mail's links lead. Until SMTP, MAIL_FROM and SITE_URL are all set, the built server sends and prints no mail, and nobody can join, be invited or reset a password. Each address's latest letter about an appointment waits, and goes out once it can be sent. To try the built server on your own machine, set just SMTP=log, which prints each mail in the log, codes and all.

The Dockerfile, out/backup and `--verify` haven't been tried on this app, so try them before you depend on them.

### Limits after an upgrade

- A page that was left open from a release that kept no histories can't offer, withdraw or cancel on a moved appointment. It says that something "breaks a rule", and reloading cures it.
- A day that the very first release saved counts as having hours that the desk chose. It keeps them even when it's empty, so it can still be sold after it has become a day off.
- A letter that an earlier release left waiting has only its words to go by. If it's sent as written, its price or discount may be out of date. It names no year, so it can be matched with the same weekday and date in another.
