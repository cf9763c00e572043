# Notes

## Open questions
- Should a name with other direction marks be refused too? The ticket names only U+202E, so the rest are accepted, and ignored when names are compared. But U+202B, followed by "filE" with U+200F between its letters, should also be drawn as "Elif". Only a master could enter that, and only on purpose.

## Rules that always hold
Who may do what:
- An apprentice sees their own sets, batches and rates, and nobody else's. All that they learn of other people's work is the kiln's usual loss.
- Of a firing, an apprentice learns only whether their own batch was in an accident, and the reason that a master wrote. They never learn its number, its size, who else was in it or who marked it.
- An apprentice learns no name but their own, and those of the masters who acted on their sets.
- A master sees everyone's work. A visitor who hasn't signed in sees nothing.
- Only a master adds someone, by inviting them. Nobody creates an account of their own.
- Inviting never changes the name or role of anyone who's already listed, or gives their sets to someone else.
- Only a master changes a name, and never to one that someone else has, even someone who is disabled or only invited. Nobody is invited under such a name either.
- Nobody is given a name that has only characters which the comparison ignores, or that has U+202E, which draws its letters backward.
- A master changes only their own name, and those of people whose accounts they may disable.
- Only a master assigns, changes, closes or deletes a set, and never their own.
- Only the apprentice whose set it is logs a batch, and only while the set is open. The only batch that a master adds is the rest of one that they load in part.
- Only a master enters, corrects or takes back a batch's outcomes, and never for tiles that they painted themselves.
- Only a master records late cracks, and never for tiles that they painted themselves.
- Only its painter or a master corrects or withdraws a batch, and only while it awaits firing. A withdrawn batch never changes again.
- Once a batch has been sorted, its painter never corrects or withdraws it, even if its outcomes are taken back or they've become a master. That covers any rest that's split from it afterward, and the rests of those, but not one that was split off before. It doesn't stop a master from loading their own.
- Only a master changes a firing, or a batch that's in one. Such a batch keeps its day and note, and isn't withdrawn. Its painter can't change it at all. If they've become a master they can load it, but another master has to recount it or take it out.

What the numbers mean:
- A batch's accepted tiles, painting faults and kiln losses add up to the number painted, with or without late cracks.
- Kiln losses never lower a painter's success rate, which is accepted ÷ (accepted + painting faults), as they were at sorting. So a tile that cracked later still counts as well painted, and late cracks never move a success rate or a painting rate. A correction says that the first count was wrong, so it may move the rate either way.
- Only accepted tiles count toward a set. Kiln losses, including tiles that cracked later, and tiles that await firing never do.
- The number to start is the fewest that, with the tiles that await firing, would finish the set after the usual losses.
- Loading, splitting and taking out never make or lose a tile, and change no rate or number to start. Loaded tiles await firing until they're sorted.
- Marking an accident never changes a count of tiles or a success rate.

What's kept:
- A batch is in one firing at most. Only a waiting batch is loaded or taken out, so a sorted one stays in its firing, even if its outcomes are taken back.
- Only a sorted batch has late cracks, and no more than it had accepted at sorting. While it has any, its outcomes aren't corrected or taken back. Recording them changes neither who sorted it nor when.
- A load is saved whole or not at all.
- A firing has at least one batch, and disappears when its last is taken out. Its number and day never change, and its number is never used again.
- No two of an apprentice's sets share a number, and a set's number never changes.
- A set stays with its apprentice, and one that has batches is never deleted.
- An apprentice logs, corrects or withdraws batches at most 500 times in a day, over all their sets, so that none can swamp the masters' screens. Masters have no limit.
- No batch is painted on a day that hasn't come yet, or is given a day more than 30 days before the day its set was assigned. The rest of a split batch keeps that batch's day, however early.
- Every change to a batch is kept, with who made it and when, and nobody can alter that history. It has nothing that didn't happen.
- A batch's outcomes name the master who entered them or last corrected them, a set names the master who assigned it, and an accident names the master who last marked it.

## Other rules
- There may be several masters, and any of them may sort any apprentice's batch. Whoever runs the app is the head master.
- A success rate is rounded to the nearest percent, with a half going up, but is only 0% or 100% if that's exact. There's none until a tile has survived the kiln.
- Tiles to start = accepted tiles still needed ÷ the share that survives the kiln ÷ the painting rate, rounded up, less the tiles that await firing. That's enough on average, so an unlucky firing will ask for a few more.
- The painting rate is the set's success rate. Until 20 of its tiles have been judged, the missing ones count at the painter's rate in their other sets, which is filled out in the same way with 80%.
- The kiln's usual loss comes from the workshop's last 100 sorted batches that aren't in an accident. Faulty tiles crack too, but nobody records it, so it also counts as lost their painting faults × late cracks ÷ tiles accepted at sorting, each a total over those batches, rounded down. No count, bar or other rate includes that. If those batches have fewer than 50 tiles, the missing ones count at 10%.
- A plan never assumes a painting rate under 10% or a kiln loss over 50%, and the set's screen says so when it's at either limit. The kiln's screen shows a loss at the limit as "50% or more".
- A set is finished as soon as it has enough accepted tiles, and is underway again if a correction, late cracks or a higher number undo that. It takes batches until a master closes it, and spare tiles don't carry over to another set.
- A late Close is accepted, even if someone else has closed and reopened the set meanwhile.
- A closed set's waiting batches can still be corrected and sorted, and its tiles still count in its painter's overall rate.
- A batch's late cracks are one number, which a master can change at any time, even in a closed set, and 0 removes it. Those tiles leave the accepted tiles and join the kiln losses of the batch, its set, its firing and its bar in the chart. They count in the usual loss as the batch's other kiln losses do, along with a share of the faulty tiles.
- Saving the same number of late cracks changes nothing. A save is refused if the number is no longer the one that the master saw, but not if it was changed and changed back.
- A batch with late cracks says "5 cracked later", and its set's screen names who sorted it even if there's no remark. Its remark is part of its outcomes, so that can't be changed either until the cracks are removed.
- Each apprentice's sets are numbered separately: 1 for the first, and then one more than the highest that they have. So if their highest is deleted, which takes a set with no batches, its number is used again.
- A set's number is shown beside its motif. A tray is marked with its painter's name, its set's number and its batch's, and the painter is told so after logging.
- A set has 1 to 2,000 tiles, and a batch 1 to 1,000. A batch's number is never used again, even if it's withdrawn.
- A batch's day that's too early is refused, and the earliest one is named. A batch that was saved with such a day before that rule keeps it, and can still be recounted, withdrawn and sorted.
- A master loads anyone's waiting batches that are in no firing, as a new firing or into any existing one, even one that's all sorted. Firings are numbered from 1, and dated the day they're first loaded. Several may be unsorted at once.
- A load is refused if it's empty, has a batch twice, or has a batch that has changed since the master chose it.
- A master may load only some of a batch's tiles, at least one. The batch keeps its number, and the rest becomes its set's next batch, in no firing, with the same painter, day and note, even if the set is closed. The master is told how to mark the new tray. If the server's clock has been set back to before a batch's day, it can only be loaded whole. Taking a batch out undoes no split.
- A painter sees "In the kiln since" the day that their batch was loaded, which may be after its firing's day. A batch in no firing can still be sorted.
- A master can mark any firing as an accident, change the reason or remove the mark. A reason has up to 500 characters and isn't blank, and saving the same one again changes nothing. An accident's batches count toward their sets and success rates as any others do.
- The kiln's screen groups unsorted batches by firing, oldest first, and then those not yet loaded. Its chart has the latest 12 bars: one for each firing that has sorted tiles, and one for each day on which batches were sorted in no firing. Every firing can be opened from the list of all firings.
- The history has a line for each thing that a save changed. It shows people by their present names, and says of each line whether it was the painter's doing or a master's. A loading, a taking out or a split is always a master's, and a split is shown on both batches. A change of late cracks has its own line, and isn't a correction. The history names no firing, and has no accidents.
- From 360 to 1,280 pixels wide, no screen scrolls sideways, and the top bar, every column and every menu are in view. A table that has too little room for its columns takes its phone's layout.
- A long name or motif wraps, on every screen. Only the reader's own name in the top bar is shortened.
- Days are Türkiye's. A set can't be given a due date that has passed, and is overdue from the day after, unless it's finished or closed. That stops nothing.
- A name that was saved under earlier rules stays until a master changes it, even if it's shared, blank or has U+202E, and it stops nothing else.
- Inviting an address again only sends a new link, and only with the name, as names are compared, and the role that it has. Anything else is refused, as is an address whose owner has joined or is disabled, and the message gives their name and role. Only a head master sends a master's invitation again.
- Masters invite, rename and disable apprentices. Only a head master gives roles, or renames or disables another master.
- A set is only assigned to an apprentice whose account isn't disabled. Their sets stay if they leave or become a master, and an invitation can't be withdrawn while it has one.
