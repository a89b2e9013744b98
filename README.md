# Module Sign-Off

A modular railroad club's approval desk. A member submits a module for a place in a show's lineup. It passes the track inspector, the wiring inspector, and then the owners of the modules on either side, who see the two ends drawn face to face with each mismatch measured. A strip of the whole layout shows every joint and whom it's waiting on. The coordinator can ask for an order in which the tracks meet, a member can ask for their module's best place, and a joint that must stay can be locked. A module that's sold is handed over to another member, and keeps its place and signatures. NOTES.md has the rules.

## Starting it

    stet build
    SMTP=log ADMIN_EMAIL=you@example.com ADMIN_PASSWORD=choose-a-long-one tmp/main

Open http://127.0.0.1:8080 and sign in with that address and password, which make you the coordinator. Under Shows, add a show or load the sample club, whose members you can sign in as. They can only change the sample show, even if you make one a coordinator. Under People, invite members and appoint inspectors. Any real coordinator can demote or disable another.

`SMTP=log` prints each invitation's link in the server's log, and sends no mail. Whoever reads that log can use the link, so keep it for your own machine, and see "Putting it online" for real mail. With no mail settings at all, nobody can be invited.

## The club's tolerances

| What | Accepted |
|-|-|
| Tightest curve | A radius of 750 mm or more |
| Rail height | 7.0 to 9.0 mm above the end plate. An end with no tracks has none |
| Wiring | DCC, a bus of 14 AWG or thicker, and Powerpole connectors |
| A joint | Every track has a mate within 1.0 mm, and the rail heights are within 0.5 mm. Two blank ends always fit |

They're set in share/standard.stet, and the claims repeat the figures, so changing one means changing its claim too. That doesn't cancel earlier approvals.

## What's proved, and what's tested
These are proved of every change that the server can save, in `State.rules`. Loading the sample show is exempt from those about modules and signatures, since it arrives already signed.

They take the sign-in's word for who someone is and what role they have, so someone with two accounts counts as two people. "Owner" means whoever owns the module at the time. So a coordinator can hand a module to themselves, edit it or sign for its neighbors, and hand it back, without breaking any of them.

- Nobody signs for their own module, or is handed one on which their approval stands.
- A sample member changes no show but the sample, whatever their role. Recognizing a sample member by their address is only tested, and so is leaving them out of other shows' buttons and waiting lists.
- A signature is saved under the account that gave it. That's the right kind of inspector, or for a joint, the owner of the module across it. If one member owns both sides, it's a track inspector or a coordinator.
- A module's two inspections are passed by two different people.
- A signature is only given for the current details. It stops counting when they change, and nothing else cancels it.
- A signature stays on its sheet until its module goes, or a new signature for that step replaces it. One that's canceled or answered keeps its signer, verdict and note.
- A signature that's canceled is saved with the account that made the change, and the time. After that it doesn't change at all, until a new signature takes its place or its module goes.
- Sending a module back takes a reason, and only its owner can answer that. Their reply stays until a new signature takes its place.
- Nothing is approved while an earlier step is missing, or while it's outside the table above.
- Only its owner submits or changes a module, and only they or a coordinator take it out. Only a coordinator changes the order of those that stay.
- Only its owner or a coordinator hands a module over. That changes no measurement, place, lock or signature, and no other module's owner. That the new owner is a member who can act in the show is only tested.
- Two locked modules stay side by side, in the same order, until their joint is unlocked or one is taken out.
- Only a coordinator, or the owner of both modules, locks or unlocks a joint. That changes no module and no signature. Otherwise a lock only goes when one of its modules does.
- Only a coordinator adds, edits or deletes a show, and a lineup and its locks don't change while its show is over. A coordinator can still delete that show, or reopen it. Just when it's over is only tested.

Added up, they say what "Cleared" means after any number of changes (src/readiness.stet). This is proved of a show that began empty, under today's rules and tolerances, and only tested for the sample show.

- A cleared module's measurements are within the table above, and its ends fit its neighbors'. Two blank ends count as fitting, though no train can cross them.
- Two different people inspected it, and its owner signed none of it, even if it was handed to them later.
- Each neighbor's owner has agreed to it, with two exceptions. If one member owns both modules, a track inspector or a coordinator signs instead. If either module has ever been handed over, the signature may be from whoever had the right to sign at the time, such as a former owner.

These are proved for every input, of the function that's named. That the server or the page calls it with the right values is only tested.

- A module is cleared exactly when it has a current approval for its track, its wiring, and each side that has a neighbor (`Lineup.is_cleared`).
- Editing a module cancels just the signatures that examined the part that changed, on its own sheet and on its neighbors'. So moving the west tracks cancels the track inspection and both signatures for the west joint, and all the others stand (`redesign`, in src/lineup_changes.stet).
- A new module goes where it was asked for, if that place is still there and isn't locked, and cancels just the joint that it comes between (`add`).
- A module that's taken out loses its signatures, and cancels just its neighbors' for their joints with it (`take_out`).
- A new order is taken exactly when it lists each module once and parts no locked joint. It cancels no inspection, and just the joints of the modules that it parts (`reorder`).
- When one of those four changes cancels a signature, it records which kind of change it was, and the name of the module that was edited, submitted or taken out.
- None of the four locks a joint, or drops a lock whose modules both stay.
- A handover gives the module to the member who was chosen, and only if it hasn't changed hands since it was shown. The same modules are cleared afterward, and no other show changes. One that's refused alters nothing (`handovers.hand_over`).
- Locking or unlocking sets just the joint that was asked for, and alters nothing if it's refused (`locks.set`).
- Removing the sample club leaves a show just as it was if anyone but a sample member owns a module in it (`sample.remove`). Telling who's a sample member is only tested. Deleting that show is a separate request, and takes its modules with it.
- "Best place" picks the unlocked place that rates best, and on a tie, the one furthest east (`Survey.best_place`). Telling which places are locked, and rating them as NOTES.md says, are only tested.
- A change to the lineup cancels each standing signature whose details it changes, and leaves every other as it was (`Lineup.set_modules`).
- Someone counts as a signer exactly when they're the person named above, the module isn't theirs, and for an inspection, they haven't passed the other one (`is_signer`).
- A decision is only saved for the details that its signer saw, with the verdict that they gave. It signs nothing else, and replaces no signature that they hadn't seen. One that's refused alters nothing (`signing.sign`).
- A joint is said to fit exactly when every track has a mate within 1.0 mm, and the rails, if there are any, are level to 0.5 mm (`Joint.fits`).
- Two tracks within 1.0 mm of each other are always paired (`Joint.pairings`). How the others are paired is only tested.
- A fault is found, and so blocks an approval, exactly when something is outside the table above (`Subject.faults`).

A suggested order is checked on every call: it has every module once, keeps every lock, and rates no worse than the saved order (`Survey.suggestion`). The search itself isn't proved. share/ordering.tests compares it with a plain model: against every order of up to 7 modules, and against every move of a module or a run for 12, 13 and 24. Suggestions and best places are worked out in the page, which sends nothing for them. Reading the ends, approvals and locks off the board for that is only tested.

An end has a rail height exactly when it has tracks. That's part of its type, which is checked whenever an end is made or read. Dropping the heights that were once saved for blank ends is only tested, on old data (src/old_data.tests).

No two modules in a lineup share an id. That's proved, except that a new module's id, and the sample's, are checked at run time.

A sheet shows each signer by name. That nobody is given another member's name is checked on every change, and isn't proved. So is that a new name, for a member, a module or a show, has a visible letter or digit, and no control or direction character. Which characters count is tested against Unicode's lists. Members choose their own names, and two can still look the same: the check misses look-alike letters, such as a Cyrillic "а" for an "a", and names that were already saved stay as they are.

That a signer is told of a change on their open sheet, before they can sign for it, is tested on generated runs of edits and presses (src/open_sheets.tests), and isn't proved. The compiler refuses a button that signs without going through site/src/sheet_watch.stet.

Inviting someone, withdrawing an invitation, and disabling, enabling, removing or giving a role to someone else all take a permission that only `access.account_permission` gives. That function is proved to refuse a sample member. That a sample member renames nobody else is checked on every change.

That only real coordinators see email addresses is tested, and isn't proved. Scenes are played twice with different addresses, and nobody else's replies may differ. The compiler also refuses a lookup of an account outside src/people.stet and src/sample.stet.

Everything else is only tested, including accounts and roles, the whole page, and that a valid request is accepted. src/model.tests compares the server with a plain model of the rules, on generated actions. Other tests cover where each end of a joint is drawn, screens that are out of date, forms that are reloaded, long names on a phone, data that an earlier build saved, people acting at once, lost replies, crashes, strangers, and shows that are over. test/starting_it.sh follows "Starting it" as far as a new member signing in, and test/sixty_modules.mjs times a suggestion for a full lineup. Run them with `stet test --scripts`, which needs Node 22.15 or later, Chromium and curl.

## Reading the code
Start at share/subject.stet, which says what each signer examines, and then read src/lineup.stet, src/lineup_changes.stet, src/signers.stet and src/state.stet. src/outcomes.stet and src/readiness.stet have only claims and their proofs. src/access.stet says who may do what. share/ordering.stet says which order is better, and share/order_search.stet looks for one. No table is private, since every member may see every row. The page starts at site/src/app.stet.

The page uses Stet's look, data_table, sortable, dialog, drafts, menus, toasts and tooltips. It leaves out zoomable, since the strip wraps so that all of it can be read at once; diff_view, since a canceled signature lists a few measurements and not a document; tabs and panes, since a sheet shows its four steps together; and combobox, since a place is picked from the lineup in order, and a club's members fit in a plain select.

## Putting it online
Stet's pages are experimental, and `stet doc KNOWN.pages` lists their known bugs.

For a hosting service, run `stet release --verify --target x86_64-linux-gnu` and then `stet deploy docker`, which adds a Dockerfile and out/backup. Ship everything in out/, and give it these settings. `stet doc DEPLOY BACKUPS` has the rest.
- HOST=0.0.0.0 serves other machines, and PORT is 8080 by default. HOSTS lists the names that people call it by, separated by commas, such as notes.example.com or a router's nas.lan or nas.fritz.box. The server refuses any other, apart from an address or a local name such as localhost.
- STET_BEHIND_PROXY=https says that a proxy in front of it handles TLS. With no proxy, as on a local network, set it to `none`. Passwords and cookies then travel unencrypted.
- DATA is the folder that it saves in, which has to be on a disk that lasts. After the first start, set DATA_THERE=1, so that it won't start empty if that disk is missing. Back it up with `out/backup --from FOLDER --to NEW_FOLDER`, and never with cp. Do that before an upgrade too, since an earlier build may not open what a later one has saved.
- ADMIN_EMAIL and ADMIN_PASSWORD add a coordinator. Use an address that's yours, since its mail can reset the password. If no coordinator can sign in, a new address adds another.
- SMTP is the mail relay's HOST:PORT, and SMTP_LOGIN is user:password@HOST if it needs a login. MAIL_FROM is the sender's address, and SITE_URL is where a mail's links lead.
