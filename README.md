# Enough Tiles for the Kiln

A web app for a Turkish ceramics cooperative, written in Stet. A master assigns an apprentice a set of good tiles in a motif. The apprentice logs each batch that they paint, and after the firing a master sorts it into accepted tiles, painting faults and kiln losses. The apprentice watches a wall of their motif fill up, and sees their success rate and how many more tiles to start. NOTES.md has the rules, and the questions that the brief left open.

    ADMIN_EMAIL=you@example.com ADMIN_PASSWORD=… stet run --watch    # http://127.0.0.1:8081
    stet test
    stet prove

That account is the head master. Invite apprentices under People, or let them create their own accounts, and then assign a set in the Workshop. `stet run` prints the mail that it would send, and a built server does so with SMTP=log. The tests and `--watch` need Node 22.15 or later.

## What's proved and what's tested
Proved for every mutation, and also checked as each change is saved (src/rules.stet):
- Only a master enters or changes a batch's outcomes, and never for their own tiles.
- Only a master changes a set, and never their own. A set stays with its apprentice, and isn't deleted if it has batches.
- Only its apprentice logs a batch for a set, and only while it's open. No batch is dated in the future.
- Only its painter or a master changes a batch. It's never deleted, and isn't recounted or withdrawn while it's sorted.
- Each change to a batch is recorded with who made it and when, and that record is never altered.

Proved of the arithmetic (share/tally.stet and share/plan.stet):
- Kiln losses make no difference to a success rate, and a rate only falls if faults are added or accepted tiles are taken away.
- Only accepted tiles count toward a set.
- Given the usual losses, the number to start is enough, and one fewer wouldn't be. It's never too few to finish, and it's 0 for a finished set.

That a batch's outcomes add up is part of its type, so it's checked whenever a batch is made or read from the disk.

Only tested:
- Adding up a set's batches for that arithmetic, estimating the usual losses, and everything on the page.
- That people can do what they're allowed to, also with a screen that's out of date, at the same time as someone else, or through a lost reply or a crash.
- That an apprentice learns nothing of another's work but the kiln's usual loss. The compiler does check that only the rules and two functions in src/access.stet can look inside a saved batch.

## Finding your way
- share/ has the batches and the arithmetic, which both sides use.
- src/ is the server. Start at state.stet for the data and its rules, and access.stet for who may do what. The .tests files there also test the page.
- site/ is the page, which starts in site/src/app.stet. It uses Stet's look, data tables, dialogs, menus, tabs and toasts. It leaves out the combobox, since a plain select holds a workshop's apprentices, and suits a phone better.

## Putting it online
Stet's pages are experimental. Run `stet accept` before a release if the saved types have changed.

For a hosting service, run `stet release --verify --target x86_64-linux-gnu` and then `stet deploy docker`, which adds a Dockerfile and out/backup. Ship everything in out/, and give it these settings. `stet doc DEPLOY BACKUPS` has the rest.
- HOST=0.0.0.0 serves other machines, and PORT is 8080 by default. HOSTS lists the names that people call it by, separated by commas, such as notes.example.com or a router's nas.lan or nas.fritz.box. The server refuses any other, apart from an address or a local name such as localhost.
- STET_BEHIND_PROXY=https says that a proxy in front of it handles TLS. With no proxy, as on a local network, set it to `none`. Passwords and cookies then travel unencrypted.
- DATA is the folder that it saves in, which has to be on a disk that lasts. After the first start, set DATA_THERE=1, so that it won't start empty if that disk is missing. Back it up with `out/backup --from FOLDER --to NEW_FOLDER`, and never with cp.
- ADMIN_EMAIL and ADMIN_PASSWORD add a head master, who can demote or disable any other. Use an address that's yours, since its mail can reset the password. If no head master can sign in, a new address adds another.
- SMTP is the mail relay's HOST:PORT, and SMTP_LOGIN is user:password@HOST if it needs a login. MAIL_FROM is the sender's address, and SITE_URL is where a mail's links lead. Without mail, nobody can join or be invited.
