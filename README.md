# Move Me for a Discount

An offer board for a waxing studio. The desk enters each therapist's appointments. Flexible clients pick other start times and name a discount. The board tries each offered move on its own, and shows how much longer the largest free stretch would be, what that costs, and which treatment it makes room for. The desk accepts the moves that are worth it, and the client sees their new time and discount, and is emailed.

## Starting it

    ADMIN_EMAIL=you@example.com ADMIN_PASSWORD=a-long-password stet run --watch

Open http://127.0.0.1:8081, and sign in as that manager. Under Studio, add a therapist and set the time zone. Book an appointment on the board for tomorrow, with a client's email address. Then join with that address in a private window, and offer to move. With no mail settings, `stet run` prints each mail, including the code to join. The built server doesn't (see Putting it online).

Managers give roles under People, and can demote or disable each other. NOTES.md has the rules, and the questions that the brief left open.

    stet prove              # proves the claims
    stet test --scripts     # runs the tests, which need Node 22.15 or later, Python 3 and Chromium

## What's proved

For every mutation, including any that's added later (src/state.stet):

- An appointment's time changes only to one that its client offers, and their discount then grows by exactly what they asked. The desk can still cancel it and book a new one.
- A move lengthens that therapist's largest free stretch, and both its times are at least an hour away on the studio's clock. Working out that clock from the time zone is only tested.
- Only the client can post an offer. In a diary, a client can change nothing but their own offer.

For the functions that decide (src/trial.stet, src/free_time.stet and src/access.stet):

- A move that passes its trial overlaps no appointment or break in that diary, and is within the hours. It leaves a free stretch that's longer than any there was. It also avoids the client's appointments with other therapists, though finding those is only tested.
- The two functions that give a client an appointment give only those under their own address. The compiler checks that nothing else looks inside a diary, except the desk's function, the one that saves a client's offer, and the rules.

Checked on every change, by the saved types: no double booking, no booking out of hours, and no discount above the price.

## What's only tested

- That the board lists just the moves that pass their trial, and that every helpful move does pass. The trial is compared with a slow model.
- That a client can't infer anything about other appointments. The same scene is played with and without one, and every reply to them is compared.
- That an offer is saved as the client typed it.
- Which account has which address, the mail, and everything that the page shows.
- Stale screens, races, lost replies, crashes and restarts, and the board's speed with four busy weeks.

## Finding your way

Start with share/appointment.stet, src/diary.stet and src/trial.stet. src/state.stet has the saved data and its rules, and src/access.stet says who sees what. src/routes.stet lists the files that the page calls, and the page starts in site/src/app.stet.

The page uses Stet's look, data tables, dialogs, menus, comboboxes, toasts and tooltips. It leaves out these parts:

- extra/sortable, since dragging an appointment would suggest that the desk can move it without an offer.
- MultiSelect and the range slider, since a client has to see all the times at once, and may pick scattered ones.
- Tabs and extra/panes, since a move is previewed in the diary beside it, and the days are links with addresses of their own.

## Putting it online
Stet's pages are experimental.

For a hosting service, run `stet release --verify --target x86_64-linux-gnu` and then `stet deploy docker`, which adds a Dockerfile and out/backup. Ship everything in out/, and give it these settings. `stet doc DEPLOY BACKUPS` has the rest.
- HOST=0.0.0.0 serves other machines, and PORT is 8080 by default. HOSTS lists the names that people call it by, separated by commas, such as notes.example.com or a router's nas.lan or nas.fritz.box. The server refuses any other, apart from an address or a local name such as localhost.
- STET_BEHIND_PROXY=https says that a proxy in front of it handles TLS. With no proxy, as on a local network, set it to `none`. Passwords and cookies then travel unencrypted.
- DATA is the folder that it saves in, which has to be on a disk that lasts. After the first start, set DATA_THERE=1, so that it won't start empty if that disk is missing. Back it up with `out/backup --from FOLDER --to NEW_FOLDER`, and never with cp.
- ADMIN_EMAIL and ADMIN_PASSWORD add a manager. Use an address that's yours, since its mail can reset the password. If no manager can sign in, a new address adds another.
- SMTP is the mail relay's HOST:PORT, and SMTP_LOGIN is user:password@HOST if it needs a login. MAIL_FROM is the sender's address, and SITE_URL is where a mail's links lead. Until SMTP, MAIL_FROM and SITE_URL are all set, the built server sends and prints no mail, and nobody can join, be invited or reset a password. Letters about appointments wait, and go out once it can send them. To try the built server on your own machine, set just SMTP=log, which prints each mail in the log, codes and all.
