# Move Me for a Discount

An offer board for a waxing studio. The desk enters each therapist's appointments. Flexible clients pick other start times and name a discount. The board tries each offered move on its own, and shows how much longer the largest free stretch would be, what that costs, and which treatment it makes room for. The desk accepts the moves that are worth it, and the client sees their new time and discount, and is emailed.

When a caller wants a time that isn't free, "Fit someone in" on the board searches up to a fortnight for every start that no move, one or two would make room for, cheapest first. Confirming one makes its moves and books the caller together, so a discount is only given once the time is sold.

Each appointment keeps a line for each of its moves. The desk sees them when it opens the appointment, with any caller that a move made room for. The client sees them on their page, without the caller.

## Starting it

    ADMIN_EMAIL=you@example.com ADMIN_PASSWORD=a-long-password stet run --watch

Open http://127.0.0.1:8081, and sign in as that manager. Under Studio, add a therapist and set the time zone. Book an appointment on the board for tomorrow, with a client's email address. Then join with that address in a private window, and offer to move. With no mail settings, `stet run` prints each mail, including the code to join. The built server doesn't (see Putting it online).

Managers give roles under People, and can demote or disable each other. NOTES.md has the rules, and the questions that the brief left open.

    stet prove              # proves the claims
    stet test --scripts     # runs the tests, which need Node 22.15 or later, Python 3 and Chromium

## What's proved

The proofs are about what the server saves and answers. They don't cover the page, a call that crashes, or the mail apart from one rule below, and they take the store's library at its word. They also rely on four things that are only tested:

- The time on the studio's clock, which is worked out from its time zone.
- The hours that a therapist's usual week gives a date.
- Which hours a client is shown: the day's own, or else the usual ones from when they were booked.
- Which account has which address and role. An appointment's "client" is whoever has its address.

For every change that's saved, even by code that's added later (src/state.stet):

- An appointment's time changes only to one that its client offers, and their discount then grows by exactly what they asked. The desk can still cancel it and book a new one, for any time, day or therapist.
- A move adds one line to its appointment in the same change, with the old time, the new time and the discount that was asked. Nothing else adds, alters or removes a line, or changes its caller, unless the appointment is cancelled or put under another address.
- A change makes at most two moves in a diary, which is one therapist's day. Taken in turn, each overlaps nothing and lengthens the largest free stretch. A caller who is booked in the same change may then shorten it.
- Both of a move's times are at least an hour away on the studio's clock. On the night that the clocks go forward, that can be only minutes.
- A client is never moved onto their own appointment with another therapist. The desk can still book them, or fit them in, with two therapists at once.
- Nobody is moved while their account is disabled.
- Only the client can post an offer, and nobody can once the therapist has been removed. In a diary, a client can change nothing but their own offer.
- An appointment that's new, or newly under an address, carries nothing over: no earlier time, discount, offer or line.
- No booking, move or cancellation alters the hours that another client is shown, even one who is booked later.
- Only staff change therapists, treatments or other people's names, and only a manager changes the settings. No change replaces an account's address.

For the board (src/board.stet and src/moves.stet, against the rule in src/worth.stet):

- The server lists a move for a day just when it's offered, has an hour's notice, overlaps nothing and lengthens the largest free stretch. None is left out, unless the day has passed or the therapist has been removed. Each comes with the right gain, the stretch that it would leave, and the saved offer.
- Accept succeeds just when that move would be listed now, with the appointment and gain that the desk saw, and the client isn't disabled. The client gets that time and discount, their line names no caller, and no other appointment changes.

For fitting a caller in (src/fitting.stet, src/ways.stet and src/way_booking.stet, against the rule in src/way_worth.stet):

- A search is refused just when its first day has passed, it has over 14 days, or a range is backward.
- Each start that's listed is on a quarter hour, within what was asked for, and with a therapist who still works here. It comes with a *way*: up to two moves that the board would suggest in turn, and that leave the caller's time free. The way has the right clients, times and discounts, and costs no more than the caller's price.
- The search, and booking a way, go by the usual week on a day that has no appointments and no hours of its own. Any other day has the hours that it was saved with.
- No start that has such a way is left out. None has a better way than the one that's listed, going by cost, then by moves, and then by minutes shifted.
- A way is booked just when it can still be had as it was shown, the price covers it, none of its clients is disabled, and its start has no cheaper way. Passing on the way that the desk chose, and refusing one of the wrong length, are only tested.
- Its clients then have those times and discounts, and each one's new line has the caller's name, treatment and start. The caller has their time at the full price, and no other appointment changes.

For removed therapists and disabled clients (src/access.stet and src/therapists.stet):

- Removing a therapist ends every offer on their appointments.
- Disabling a client ends their offers too, but less of that is proved. The step that ends offers is proved to end just those of removed therapists and disabled clients, and to change nothing else. That it knows who is disabled, and that it runs on disabling someone and on starting the server, are only tested.

For appointments that were saved without a history (share/appointment.stet):

- Each keeps all that it had. It gets one "Earlier" line if it stands moved or discounted, and otherwise none. That old data is read through this step is only tested.

For clients (src/visits.stet and src/privacy.stet):

- A client is sent all of the appointments under their address, as they're saved, and no others.
- A client can withdraw an offer just when the appointment is theirs, and hasn't changed since they saw it.
- They can post one on the same terms, if the therapist still works here and the discount is no more than what's left to pay. It needs at least one new time, each on a quarter hour, fitting the hours that they're shown, and with an hour's notice of both times. It's saved with exactly those times and that discount.
- Nothing that a client is sent about their appointments, offers or account depends on anyone else's booking, offer or move, or on whom a move made room for. That holds however many offers they try. It doesn't cover signing in, how long a reply takes, a request that's added later, or what the desk chooses to do. NOTES.md says what a client can learn from the desk, and names the one exception, for days that an earlier release saved.

For a cancellation's letter (src/client_mail.stet):

- The appointments that it's given to list as still booked are just those under its own address, on its day, that haven't begun. Which day that is, the wording, and sending it are only tested.

## What's checked, and not proved

- On every change, and whenever data is loaded, the saved types check that there's no double booking, no booking out of hours, and no discount above the price. They also check that an appointment's lines lead from its first time to its current one and add up to its discount, and that no caller is kept without a line.
- The compiler checks that nothing looks inside a diary except the desk's function, three for a client's own appointments, the one that ends lapsed offers, the two that send letters and refile old ones, and the rules. Which days have a diary, and which addresses are in one, aren't hidden in that way.

## What's only tested

- The order of the suggestions, that none is repeated, each day's count of them, and the largest stretch that's shown for now. Random days are played on the server and on a slow model (src/model_scenes.tests), with breaks, time that has passed, times off the quarter hour, disabled clients and two therapists, one of whom is removed. That also tests that a booking is accepted whenever there's room.
- That a search lists each start once, the order of its starts and groups, and the names and the day that it draws. The slow model tries every pair of moves, on random diaries (src/ways.tests) and on the server's random days.
- That a way's moves, booking and letters are saved together, through races, crashes and a failing disk, that the caller's name, address and treatment are saved as entered, and that a moved client is sent just what Accept would send.
- That the board is sent each line's caller, and how both pages list the lines. The slow model keeps histories too. A move and its line are also tested through races, crashes and a failing disk.
- That booking, correcting and cancelling save what the desk entered, and leave the other appointments alone. The proofs would let the desk's code cancel the wrong one.
- That a new treatment, length or price ends an offer. The rule and the code compare those with the same function.
- The therapist's name and the lists of times that a client is sent with each appointment. It's proved only that they don't depend on anyone else's.
- That the board and a plain booking follow the usual week once a day is empty again. A slow model plays drawn bookings, cancellations, hours and restarts (src/hours_scenes.tests).
- That a way's dialog starts blank unless it follows a refusal, and never says that nobody was booked when someone was. Drawn presses are played with lost requests and replies, and compared with the diary (src/fit_scenes.tests).
- The board's notice that a client is shown other hours than the day's.
- The reasons given for times that don't help, and the treatment that a move makes room for.
- That no route at all, including a new one, tells a client about another appointment. Three scenes are played with and without one, and another with two different callers, and every reply is compared.
- That a new account's address can be booked, and everything that the page shows or sends.
- The mail, on a simulated relay and a small real one without TLS or a login. Random changes during outages test that each letter is its address's latest news, has nothing of another client, and arrives in the end. One that's already on its way can't be called back, so that address's next waits for it.
- That a client's last letter about a day agrees with the diaries, on random days with a relay that defers, drops and holds up letters, and after an upgrade (src/last_letter_scenes.tests). A relay that reorders letters once it has taken them is beyond the server's reach.
- Stale screens, races, lost replies, crashes and restarts, and the board's speed with four busy weeks.
- The search's speed. A fortnight for five therapists, with twelve appointments a day and half of them offering every time, takes about 0.04 s, or 0.25 s if the days are laid out to allow the most moves (test/busy_fortnight.py).

## Finding your way

Start with share/appointment.stet, src/diary.stet and src/trial.stet. src/state.stet has the saved data and its rules, and src/access.stet says who sees what. src/ways.stet finds the ways to fit a caller into one diary. src/worth.stet, src/way_worth.stet and src/privacy.stet are only for proofs. src/routes.stet lists the files that the page calls, and the page starts in site/src/app.stet.

The page uses Stet's look, data tables, dialogs, menus, comboboxes, toasts and tooltips. It leaves out these parts:

- extra/sortable, since dragging an appointment would suggest that the desk can move it without an offer.
- MultiSelect and the range slider, since a client has to see all the times at once, and may pick scattered ones.
- For fitting a caller in, extra/data_table, since the ways have one fixed order and each is a drawing with a choice of starts. Nor the range slider, since a caller names exact times, and either end may be left open.
- For an appointment's moves, extra/data_table, since they're a few lines in one fixed order, with nothing to sort, search or select.
- Tabs and extra/panes, since a move is previewed in the diary beside it, and the days are links with addresses of their own.

## Putting it online
Stet's pages are experimental.

For a hosting service, run `stet release --verify --target x86_64-linux-gnu` and then `stet deploy docker`, which adds a Dockerfile and out/backup. Ship everything in out/, and give it these settings. `stet doc DEPLOY BACKUPS` has the rest.
- HOST=0.0.0.0 serves other machines, and PORT is 8080 by default. HOSTS lists the names that people call it by, separated by commas, such as notes.example.com or a router's nas.lan or nas.fritz.box. The server refuses any other, apart from an address or a local name such as localhost.
- STET_BEHIND_PROXY=https says that a proxy in front of it handles TLS. With no proxy, as on a local network, set it to `none`. Passwords and cookies then travel unencrypted.
- DATA is the folder that it saves in, which has to be on a disk that lasts. After the first start, set DATA_THERE=1, so that it won't start empty if that disk is missing. Back it up with `out/backup --from FOLDER --to NEW_FOLDER`, and never with cp. Do that before moving on from a release that kept no histories, since it can't start on this one's data.
- ADMIN_EMAIL and ADMIN_PASSWORD add a manager. Use an address that's yours, since its mail can reset the password. If no manager can sign in, a new address adds another.
- SMTP is the mail relay's HOST:PORT, and SMTP_LOGIN is user:password@HOST if it needs a login. MAIL_FROM is the sender's address, and SITE_URL is where a mail's links lead. Until SMTP, MAIL_FROM and SITE_URL are all set, the built server sends and prints no mail, and nobody can join, be invited or reset a password. Each address's latest letter about an appointment waits, and goes out once it can be sent. To try the built server on your own machine, set just SMTP=log, which prints each mail in the log, codes and all.


### Letters that an earlier release left waiting

The first two releases (up to ffc8412) didn't record which appointment a letter was about. So as the server starts, each of their booking and move letters is taken to be about the appointment that its address now has at the day and time that it gives. It's dropped if there's none, or if a later letter about that one is waiting. If its treatment and therapist don't match just one, each such appointment gets a new letter with its current details instead.

The limit is that an old letter has only its words to go by. One that matches is sent as it was written, so its price or discount may be out of date. It names no year, and nor does any earlier release's cancellation, so it can be matched with the same weekday and date in another year. Nothing corrects a letter that an earlier release has already sent.
