# Enough Tiles for the Kiln

A web app for a Turkish ceramics cooperative, written in Stet. A master assigns an apprentice a set of good tiles in a motif. The apprentice logs each batch that they paint. A master loads batches into the kiln as a firing, splitting any that doesn't fit, and afterward sorts each into accepted tiles, painting faults and kiln losses. A firing that went wrong can be marked as an accident, so that it doesn't raise everyone's plan. Accepted tiles that crack later on the shelf are recorded on their batch, and become kiln losses. The apprentice watches a wall of their motif fill up, and sees their success rate and how many more tiles to start. NOTES.md has the rules.

    ADMIN_EMAIL=you@example.com ADMIN_PASSWORD=… stet run --watch    # http://127.0.0.1:8081
    stet test
    stet prove

That account is the head master. People join by invitation only, so invite apprentices under People, and then assign a set in the Workshop. `stet run` prints the mail that it would send, and a built server does so with SMTP=log. The tests and `--watch` need Node 22.15 or later, and the tests of layout need Chromium.

A name can't be given to a second person. Names are compared without their case, spaces or invisible characters, which include control characters and the blank Braille pattern, and with i, ı, I and İ as one letter. Other letters that merely look alike count as different, such as s and ş, l and I, or a Latin and a Cyrillic a, so two names can still be made to look the same. Direction marks other than U+202E are accepted too, and are ignored when names are compared.

## Limits
- A batch that's taken back and sorted again becomes one of the latest 100, which give the kiln's usual loss.
- Nobody is told to mark trays again after a renaming, so an old tray can match someone else's card.
- A master isn't told when an invitation can't be delivered. Only the server's log says so.
- Backups and Docker are untested.

## What's proved and what's tested
The proofs take Stet's store and sign-in on trust, and say nothing of a call that panics. Which day it is in Türkiye is only tested, and each rule about a day goes by that.

**What may be saved** is proved for every mutation, including any that's added later, and is also checked as each change is saved (src/rules.stet and src/firing_rules.stet).
- Only a master enters or changes a batch's outcomes, and never for their own tiles. The outcomes name the master who entered them, and a correction keeps the time of the sorting.
- Only a master changes a batch's late cracks, and never for their own tiles. While it has any, and in the changes that add and remove them, it keeps its outcomes, the master who sorted it and the time of the sorting.
- Only a master changes a set, and never their own. A set names who assigned it and when, stays with its apprentice, isn't given a due date that has passed, and isn't deleted if it has batches.
- A new set's number is one more than its apprentice's highest, and never changes. No two of their sets share one. The server gives an older release's sets their numbers as it starts, which is the one change to a set that needs no master. That it numbers them all, oldest first, is only tested.
- Only its apprentice logs a batch for a set, and only while it's open. The only other new batch is the rest of one that a master loads in part. A new batch awaits firing and has the set's next number. No batch is dated in the future, or given a day more than 30 days before its set was assigned, except that the rest of a split batch keeps that batch's day.
- Only its painter or a master changes a batch, and it's never deleted. It's only corrected or withdrawn while it awaits firing, and isn't recounted in the change that sorts it. Once it's withdrawn, it never changes.
- A painter never corrects or withdraws a batch whose history has a sorting, or a rest that was found to be split from such a batch afterward. Finding those rests is only tested.
- Loading, splitting and taking out never make or lose a tile. A split batch and its rest add up to what it had, and keep its set, painter, day and note.
- A batch is in one firing at most, and is only loaded or taken out while it's waiting. While it's in one, it keeps its day and note and isn't withdrawn, and only a master who didn't paint it changes it.
- Only a master changes a firing. It has a number that was never used before, and keeps the day that it was first loaded. An accident names the master who last marked it, and when.
- Each change to a batch is recorded with who made it and when. The history has nothing else, and is never altered.
- An apprentice makes at most 500 changes to batches in a day. Counting them under the right person and day is only tested.
- Only a master gives or changes a name, and never to one that someone else has, that's blank or that has U+202E. Which spellings count as the same name, or as blank, is only tested (src/spelling.stet).
- A set's batches and history belong to its apprentice, who has a name. A firing exists just while it has batches.

When a new release starts, it checks the saved data against that last item, and that none of an apprentice's sets share a number. The other rules are about changes, so they say nothing of what an older release saved.

The rules go by the caller's role. That only a head master makes someone a master is checked as each change is saved, but isn't proved.

Three more rules are part of the saved types, so they're checked whenever a batch or an accident is made or read from the disk.
- A batch's outcomes add up to the number painted. That they still do after late cracks is proved.
- Only a sorted batch has late cracks, and no more than it had accepted.
- An accident's reason isn't blank or too long.

**What's accepted** is proved for the fifteen mutations of sets, batches, outcomes, late cracks and firings, and for renaming someone under People (src/requests.stet). Each succeeds just when it's valid, comes from someone who may make it, and isn't out of date. It then saves what was asked, and touches no other set or batch, or for a renaming, no other name.
- Sorting, taking back, withdrawing, loading and taking out are out of date after any change to the batch. An edit, or closing, reopening or deleting a set, only compares values with those that the caller saw, so it misses one that was changed and changed back. Recording late cracks compares only their number, even if the batch has been sorted again since.
- A load also adds the rests of the batches that it splits, and leaves as many tiles awaiting firing as there were. That every rate and number to start then comes out the same is only tested, and so is what the master is told to mark on a new tray.
- Recording late cracks changes nothing else in the batch, and saving the same number changes nothing at all.
- Marking an accident, or removing the mark, changes no set or batch, and so no count of tiles or success rate.

**An invitation** is proved to change no set, and neither the name nor the role of anyone who already has a name (src/requests.stet). When it's accepted, and whose link is mailed, is only tested.

**The figures** are proved from the saved batches to the reply, for the three queries that send sets (src/figures.stet).
- A set's accepted tiles, faults, kiln losses and waiting tiles are the totals of its saved batches, with their late cracks moved from the accepted tiles to the kiln losses. A withdrawn batch counts for nothing.
- The list has each set that the caller may see, once, and no other.
- Only accepted tiles count toward a set, so a cracked one never does. It's finished, closed or overdue just when NOTES.md says so.
- The painting rate is the one that NOTES.md gives, from the set and its painter's other sets.
- The kiln's usual loss is the one that NOTES.md gives, from the last 100 sorted batches that aren't in an accident, and goes only by their totals. Before it's filled out, rounded and limited, it leaves the fewest tiles that, at those batches' success rate, would give the ones that came good. That no batch is counted twice is only tested.
- The number to start is the fewest that would finish the set, with its waiting tiles, if they all came out at those two rates. It's 0 for a finished set. That the rates are a good forecast isn't proved, so a set may need more, even on average: a plan never assumes a painting rate under 10% or a kiln loss over 50%, and takes it that faulty tiles crack as often as accepted ones.
- The page works out success rates from those totals (share/tally.stet). A rate is the nearest percent, but only 0% or 100% if that's exact. It only falls if faults are added, or tiles that were accepted at sorting are taken away. That the page passes the right totals, and shows the answer, is only tested.
- Neither adding kiln losses nor recording late cracks moves a success rate or a painting rate. But correcting accepted tiles to kiln losses can lower both.

**Privacy** is proved for the seven queries that read sets, batches, history or firings, and the one for a person's own account (src/privacy.stet). An apprentice gets the same reply or refusal whatever anyone else's work is, so long as the kiln's usual loss is the same. Nor does it matter which firings their loaded batches are in, or anything about those but the reason for an accident. No name affects the reply but their own, and those of the people who assigned their sets or changed their batches. The proof says nothing of how long a reply takes, and a new query has to be added to it.
- The proof lets an apprentice see all that's saved in their own sets, batches and history. That the server puts nothing private there, such as a firing's number, is only tested.
- That no other reply gives a name away, including a mutation's or a new query's, is only tested, by trying every route in two workshops that differ in one name.
- The compiler checks that only src/state.stet and its parts, such as access.stet, can reach those tables, so a new query has to ask there. Only the rules, the indexes and two functions in access.stet can look inside a saved batch.
- It's proved that access.stet refuses an apprentice someone else's set or batch just as if it didn't exist. That the mutations' replies give nothing else away is only tested, by playing a scene with and without the other person's work, and with a batch in two different firings.

**Only tested:**
- The names, dates, accidents and lists of batches in a reply, with each batch's own figures, how the history describes each change and its author, the kiln's groups and chart, and a firing's totals. src/model.tests compares most of those with a plain list, after random requests.
- The rest of accounts, roles and invitations, and that a visitor sees nothing and can't join.
- Starting on an earlier release's data, with sets that have no numbers, shared or blank names, a day that's too early, a batch that was taken back or batches from before firings and late cracks (src/upgrade.tests).
- That people can work at the same time, with a screen that's out of date, or through a lost reply or a crash.
- Everything that the page shows, including that every screen fits with the longest names and motifs. That's tried in Chromium at 14 widths from 360 to 1,280 pixels, and at four for menus and dialogs.

## Finding your way
- share/ has the batches and the arithmetic, which both sides use.
- src/ is the server. Start at state.stet for the data and its rules, and access.stet for who may do what. figures.stet, loads.stet, privacy.stet, requests.stet and saved_rows.stet are only for proofs. The .tests files there also test the page.
- site/ is the page, which starts in site/src/app.stet. It uses Stet's look, data tables, dialogs, menus, tabs and toasts. It leaves out the combobox, since a plain select holds a workshop's apprentices, and suits a phone better. Batches are chosen for a load from a plain list with checkboxes, and not a data table's selection, since each choice has a count of its own and has to keep the batch as it was when it was ticked.

## Putting it online
Stet's pages are experimental. Run `stet accept` before a release if the saved types have changed. A release from before sets had numbers, or from before firings or late cracks, won't start on data that has them, so back up before you upgrade from one.

For a hosting service, run `stet release --verify --target x86_64-linux-gnu` and then `stet deploy docker`, which adds a Dockerfile and out/backup. Ship everything in out/, and give it these settings. `stet doc DEPLOY BACKUPS` has the rest.
- HOST=0.0.0.0 serves other machines, and PORT is 8080 by default. HOSTS lists the names that people call it by, separated by commas, such as notes.example.com or a router's nas.lan or nas.fritz.box. The server refuses any other, apart from an address or a local name such as localhost.
- STET_BEHIND_PROXY=https says that a proxy in front of it handles TLS. With no proxy, as on a local network, set it to `none`. Passwords and cookies then travel unencrypted.
- DATA is the folder that it saves in, which has to be on a disk that lasts. After the first start, set DATA_THERE=1, so that it won't start empty if that disk is missing. Back it up with `out/backup --from FOLDER --to NEW_FOLDER`, and never with cp.
- ADMIN_EMAIL and ADMIN_PASSWORD add a head master, who can demote or disable any other. Use an address that's yours, since its mail can reset the password. If no head master can sign in, a new address adds another, under the first free name of "Head master", "Head master 2" and so on.
- SMTP is the mail relay's HOST:PORT, and SMTP_LOGIN is user:password@HOST if it needs a login. MAIL_FROM is the sender's address, and SITE_URL is where a mail's links lead. Without mail, nobody can be invited or reset a password.
