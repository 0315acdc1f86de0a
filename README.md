# Move Me for a Discount

An offer board for a waxing studio. The desk enters each therapist's appointments. Flexible clients pick other start times and name a discount. The board tries each offered move on its own, and shows how much longer the largest free stretch would be, what that costs, and which treatment it makes room for. The desk accepts the moves that are worth it, and the client sees their new time and discount, and is emailed.

When a caller wants a time that isn't free, "Fit someone in" on the board searches up to a fortnight for every start that no move, one or two would make room for, cheapest first. Confirming one makes its moves and books the caller together, so a discount is only given once the time is sold.

Each appointment keeps a line for each of its moves. The desk sees them when it opens the appointment, with any caller that a move made room for. The client sees them on their page, without the caller.

## Starting it

    ADMIN_EMAIL=you@example.com ADMIN_PASSWORD=a-long-password stet run --watch

Open http://127.0.0.1:8081, and sign in as that manager. Under Studio, add a therapist and set the time zone. Book an appointment on the board for tomorrow, with a client's email address. Then join with that address in a private window, and offer to move. With no mail settings, `stet run` prints each mail, including the code to join. The built server doesn't (see Putting it online).

Managers give roles under People, and can demote or disable each other. NOTES.md has the rules, and the questions that the brief left open.

    stet prove              # proves the claims
    stet test --scripts     # runs the tests, which need Node 22.15 or later, Python 3 and Chromium

## What's proved

Each proof is about calls that finish, and takes the store's library at its word. Those that mention the time take the studio's clock as given. Working that out from the time zone is only tested.

For every mutation, including any that's added later (src/state.stet):

- An appointment's time changes only to one that its client offers, and their discount then grows by exactly what they asked. The desk can still cancel it and book a new one, and putting it on another day or with another therapist would count as that.
- A move adds one line to its appointment in the same change, with the old time, the new time and the discount that was asked. Nothing else adds, alters or removes a line, or changes its caller, unless the appointment is cancelled or put under another address.
- A change moves at most two of a diary's appointments, and they can be moved one at a time so that each overlaps nothing and leaves that therapist's largest free stretch longer. A caller who is booked in the same change may then shorten it.
- Both of a move's times are at least an hour away on the studio's clock, which is less in real time as the clocks go forward.
- A move never lands on an appointment under the same address with another therapist.
- Nobody is moved while the account that has their appointment's address is disabled.
- Only the client can post an offer, and nobody can once the therapist has been removed. In a diary, a client can change nothing but their own offer.
- An appointment that's new, or newly under an address, carries nothing over: no earlier time, discount, offer or line.
- A booking, move or cancellation doesn't alter the hours that other clients choose from. An appointment that's new, or newly under an address, takes its hours from the usual week, and not from the diary.
- Only staff change therapists, treatments or other people's names, only a manager changes the settings, and no account's saved address is replaced.

For the board (src/board.stet and src/moves.stet, against the rule in src/worth.stet):

- The server lists a move for a day just when it's offered, has an hour's notice, overlaps nothing and lengthens the largest free stretch. None is left out, unless the day has passed or the therapist has been removed. Each comes with the right gain, the stretch that it would leave, and the saved offer.
- Accept succeeds just when that move would be listed now, with the appointment and gain that the desk saw, and the client isn't disabled. The client gets that time and discount, their line names no caller, and no other appointment changes.

For fitting a caller in (src/fitting.stet, src/ways.stet and src/way_booking.stet, against the rule in src/way_worth.stet):

- A search is refused just when its first day has passed, it has over 14 days, or a range is backward.
- Every way that the server lists is within what was asked for, with a therapist who still works here, and costs no more than the price. The board would suggest each of its moves in turn, with that client's address, times and discount, and the caller's time would then be free.
- No start that has such a way is left out. None has a better way than the one that's listed, going by cost, then by moves, and then by minutes shifted.
- Booking a way succeeds just when it's still a way as it was sent, the price covers it, none of its clients is disabled, and its start has no cheaper one. The clients then have those times and discounts, each one's new line has the caller's name, treatment and start, the caller has that time at the full price, and no other appointment changes. Passing the request to that step, which refuses a way of another length, is only tested, and so are the letters.

For offers that have lapsed (src/access.stet and src/therapists.stet):

- The step that ends them ends every offer of a disabled client or with a removed therapist, and changes nothing else. Removing a therapist leaves no offer on their appointments. Telling whether a client is disabled is only tested there, and so is that the step runs when someone is disabled and when the server starts.

For appointments that were saved without a history (share/appointment.stet):

- Each keeps all that it had. It gets one "Earlier" line if it stands moved or discounted, and otherwise none. That old data is read through this step is only tested.

For clients (src/visits.stet and src/privacy.stet):

- A client is sent all of the appointments under their address, as they're saved, and no others.
- An offer is saved with exactly the times and the discount that were sent. Every fair offer or withdrawal is accepted, and no other. An offer with a removed therapist isn't fair.
- What a client is sent about their appointments and their account, and every answer to an offer or a withdrawal, is the same whatever anyone else has booked, offered or been moved to, and whomever a move made room for. That holds after any number of their own requests. It doesn't cover signing in, mail, how long a reply takes, an export that's added later, or what the desk chooses to do. NOTES.md says what a client can learn from the desk, and names the one exception, for days that an earlier release saved.

## What's checked, and not proved

- On every change, and whenever data is loaded, the saved types check that there's no double booking, no booking out of hours, and no discount above the price. They also check that an appointment's lines lead from its first time to its current one and add up to its discount, and that no caller is kept without a line.
- The compiler checks that nothing looks inside a diary except the desk's function, three for a client's own appointments, the one that ends lapsed offers, and the rules. Which days have a diary, and which addresses are in one, aren't hidden in that way.

## What's only tested

- The order of the suggestions, that none is repeated, each day's count of them, and the largest stretch that's shown for now. Random days are played on the server and on a slow model (src/model_scenes.tests), with breaks, time that has passed, times off the quarter hour, disabled clients and two therapists, one of whom is removed. That also tests that a booking is accepted whenever there's room.
- That a search lists each start once, the order of its starts and groups, and the names and the day that it draws. The slow model tries every pair of moves, on random diaries (src/ways.tests) and on the server's random days.
- That a way's moves, booking and letters are saved together, through races, crashes and a failing disk, that the caller's name, address and treatment are saved as entered, and that a moved client is sent just what Accept would send.
- That the board is sent each line's caller, and how both pages list the lines. The slow model keeps histories too. A move and its line are also tested through races, crashes and a failing disk.
- That booking, correcting and cancelling save what the desk entered, and leave the other appointments alone. The proofs would let the desk's code cancel the wrong one.
- That a new treatment, length or price ends an offer. The rule and the code compare those with the same function.
- The therapist's name and the lists of times that a client is sent with each appointment. It's proved only that they don't depend on anyone else's.
- The board's notice that a client is shown other hours than the day's.
- The reasons given for times that don't help, and the treatment that a move makes room for.
- That no route at all, including a new one, tells a client about another appointment. Three scenes are played with and without one, and another with two different callers, and every reply is compared.
- Which account has which address, that a new one's can be booked, and everything that the page shows or sends.
- The mail, on a simulated relay and a small real one without TLS or a login. Random changes during outages test that each letter is its address's latest news, has nothing of another client, and arrives in the end. One that's already on its way can't be called back, so the next waits for it.
- Stale screens, races, lost replies, crashes and restarts, and the board's speed with four busy weeks.
- The search's speed. A fortnight for five therapists, with twelve appointments a day and half of them offering every time, takes about 0.04 s, or 0.25 s if the days are laid out to allow the most moves (test/busy_fortnight.py).

## Finding your way

Start with share/appointment.stet, src/diary.stet and src/trial.stet. src/state.stet has the saved data and its rules, and src/access.stet says who sees what. src/ways.stet finds the ways to fit a caller into one diary. src/worth.stet, src/way_worth.stet and src/privacy.stet are only for proofs. src/routes.stet lists the files that the page calls, and the page starts in site/src/app.stet.

The page uses Stet's look, data tables, dialogs, menus, comboboxes, toasts and tooltips. It leaves out these parts:

- extra/sortable, since dragging an appointment would suggest that the desk can move it without an offer.
- MultiSelect and the range slider, since a client has to see all the times at once, and may pick scattered ones.
- For fitting a caller in, extra/data_table, since the ways have one fixed order and each is a drawing with a choice of starts. Nor the range slider, since a caller names exact times, and either end may be left open.
- For an appointment's moves, extra/data_table, since they're a few lines in one fixed order, with nothing to sort, search or select.
- Tabs and extra/panes, since a move is previewed in the diary beside it, and the days are links with addresses of their own.

## Putting it online
Stet's pages are experimental.

For a hosting service, run `stet release --verify --target x86_64-linux-gnu` and then `stet deploy docker`, which adds a Dockerfile and out/backup. Ship everything in out/, and give it these settings. `stet doc DEPLOY BACKUPS` has the rest.
- HOST=0.0.0.0 serves other machines, and PORT is 8080 by default. HOSTS lists the names that people call it by, separated by commas, such as notes.example.com or a router's nas.lan or nas.fritz.box. The server refuses any other, apart from an address or a local name such as localhost.
- STET_BEHIND_PROXY=https says that a proxy in front of it handles TLS. With no proxy, as on a local network, set it to `none`. Passwords and cookies then travel unencrypted.
- DATA is the folder that it saves in, which has to be on a disk that lasts. After the first start, set DATA_THERE=1, so that it won't start empty if that disk is missing. Back it up with `out/backup --from FOLDER --to NEW_FOLDER`, and never with cp. Do that before moving on from a release that kept no histories, since it can't start on this one's data.
- ADMIN_EMAIL and ADMIN_PASSWORD add a manager. Use an address that's yours, since its mail can reset the password. If no manager can sign in, a new address adds another.
- SMTP is the mail relay's HOST:PORT, and SMTP_LOGIN is user:password@HOST if it needs a login. MAIL_FROM is the sender's address, and SITE_URL is where a mail's links lead. Until SMTP, MAIL_FROM and SITE_URL are all set, the built server sends and prints no mail, and nobody can join, be invited or reset a password. Each address's latest letter about an appointment waits, and goes out once it can be sent. To try the built server on your own machine, set just SMTP=log, which prints each mail in the log, codes and all.
