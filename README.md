# Module Sign-Off

This is an approval desk for a modular railroad club, so that a show's first morning isn't lost to tracks that don't meet.

A member submits a module for a place in a show's lineup, with its tightest curve, its wiring, and the tracks and rail height at each end. The track inspector signs for it, then the wiring inspector, and then the owners of the modules on either side, who see the two ends drawn face to face with each mismatch measured. The module is "Cleared" while all those signatures stand. Changing a measurement cancels just the signatures that examined it.

The coordinator plans the shows, and gets a strip of the whole layout that shows every joint and whom it's waiting on. They can ask for an order in which the tracks meet, and lock a joint that must stay. A member can ask for their module's best place, and can hand a module that they've sold to its new owner. NOTES.md has the rules in full.

## Starting it

Run these two commands in this folder.

    stet build
    SMTP=log ADMIN_EMAIL=you@example.com ADMIN_PASSWORD=choose-a-long-one tmp/main

The app is then at http://127.0.0.1:8080, and saves in the folder data/. That address and password are the first coordinator's.

`SMTP=log` sends no mail, and prints each invitation's link in the server's log. Whoever reads that log can use the link, so keep that setting for your own machine. With no mail settings at all, nobody can be invited.

## From submission to "Cleared"

This example uses the sample club, so that you can be each person in turn. To change who you are, open the menu at the top right, and press **Sign out**.

1. **The coordinator loads the sample club.** Sign in as `you@example.com`, with the password `choose-a-long-one`. Press **Shows**, type `all-aboard-now` under "A password for the sample members", and press **Load the sample club**. "Valley Train Show (sample)" appears, with "5 of 12 cleared". Everyone below signs in with that new password.
2. **Hank submits a module.** Sign in as `hank@sample.example`, and press **Submit a module**. Under "Place in the lineup", choose "Between Harbor Terminal and Cannery Row: fits". Type `Willow Creek` as the name, and leave the measurements as they are. The form warns "This will cancel 2 approvals", since those two modules had signed for each other. Press **Submit for sign-off**. The module's sheet opens with "0 of 4 signed", and its track inspection says "Waiting on Ivan Petrov or Tess Okafor."
3. **Tess inspects the track.** Sign in as `tess@sample.example`. Under "Waiting on you", press **Willow Creek**, and then **Approve track inspection**. The sheet says "1 of 4 signed".
4. **Walt inspects the wiring.** Sign in as `walt@sample.example`. Open Willow Creek in the same way, and press **Approve wiring inspection**. The sheet says "2 of 4 signed".
5. **Ruth, who owns Harbor Terminal, signs for the west joint.** Sign in as `ruth@sample.example`, and open Willow Creek. Her end is drawn facing Hank's, with both tracks "In line" and the rails "Level". Press **Approve west joint**. The sheet says "3 of 4 signed".
6. **Gus, who owns Cannery Row, signs for the east joint.** Sign in as `gus@sample.example`, open Willow Creek, and press **Approve east joint**. The sheet says "Cleared".

Now press **Valley Train Show (sample)** to see the strip. Willow Creek is green, and the tags on both of its joints say "Fits" and "Hank Moreau", since his neighbors need his signature in turn.

To set up your own club, sign in as the coordinator again. Under Shows, remove the sample club and add a show. Under People, invite your members, with a track inspector and a wiring inspector among them.

## The club's tolerances

| What | Accepted |
|-|-|
| Tightest curve | A radius of 750 mm or more |
| Rail height | 7.0 to 9.0 mm above the end plate. An end with no tracks has none |
| Wiring | DCC, a bus of 14 AWG or thicker, and Powerpole connectors |
| A joint | Every track has a mate within 1.0 mm, and the rail heights are within 0.5 mm. Two blank ends always fit |

They're set in share/standard.stet. The claims repeat the figures, so changing one means changing its claims too, and building again.

## Limits to know before you rely on it

**"Cleared" can say less than it seems to.**
- Two blank ends count as fitting, though no train can cross them. Only the reorder dialog points that out. The strip and "Best place" just say that they fit.
- An owner can give a cleared module another name and length, and it stays cleared. So a different module with the same ends could take over its signatures.
- Tightening a tolerance cancels no approval, so a module that's now outside it still says "Cleared".
- A second inspector can approve what the first sent back, with no edit and no reply. The first one's reason is then gone from the sheet, and nothing tells them.

**The club has to trust its members, and above all its coordinators.**
- A module takes its place without the coordinator's acceptance. So any member can cancel the approvals at an unlocked joint by submitting a module there, even if they take it out again. Lock the joints that matter.
- A coordinator can hand a module to themselves, edit it or sign for its neighbors, and hand it back. No screen says that a module has changed hands.
- Someone with two accounts counts as two people. So a coordinator can invite themselves as both inspectors, and pass their own module.
- Any real coordinator can demote or disable another.
- Two names can still look the same, as with a Cyrillic "а" for an "a".

**The sample club isn't private.**
- Every member can read every show. So can anyone who has the sample members' password, until you remove the sample club.
- Real members can act in the sample show, and nothing marks it as the sample once it's renamed. But sample members can still change it, and a sample coordinator can take out anyone's module or delete it all. So don't use it for a real show.

**Some things are awkward.**
- A module can't be handed straight to an inspector or a neighbor who has approved it, though the list offers them. Their approval has to be sent back first, even if nothing is wrong.
- After a handover, the former owner's reply still reads "The owner replied", with no name.
- A step can wait on someone who hasn't accepted their invitation. Only People says that they can't sign in yet.
- A show that's been reopened can't get its real dates back, since new dates can't end in the past.
- The only mail is for invitations and passwords, so members have to look at their desk to see what's waiting on them.
- A lineup holds up to 60 modules, and an end up to 4 tracks, at least 30 mm apart.

## What's proved, and what's only tested

`stet prove` checks the proofs, and `stet test --scripts` runs the tests, which need Node 22.15 or later, Chromium and curl.

A proved sentence that names a function holds of that function, for every input. That the server or the page calls it with the right values is only tested. Unless they say otherwise, the other proved sentences hold of every change that the server can save. They take the sign-in's word for who someone is and what role they have, and "owner" means whoever owns the module at the time. Loading the sample show is exempt from those about modules and signatures, since it arrives already signed.

### What "Cleared" means
It's proved that a module is cleared exactly when it has a current approval for its track, its wiring, and each side that has a neighbor (`Lineup.is_cleared`).

More is proved of a cleared module, after any number of changes to a show that began empty, under today's rules and tolerances. Its measurements are within the table above, and its ends fit its neighbors'. Two different people inspected it, and its owner signed none of it, even if it was handed to them later. Each neighbor's owner has agreed to it, unless one member owns both modules or either has ever been handed over. For the sample show, all that is only tested.

### Signing
These are proved.
- A signature is saved under the account that gave it, and only if that person is its signer. Someone is a signer exactly when they're the person in NOTES.md's rule 3, the module isn't theirs, and for an inspection, they haven't passed the other one (`is_signer`).
- Nobody signs for their own module, and two different people pass its two inspections.
- A signature is only given for the current details. Nothing is approved while an earlier step is missing, or while it's outside the table above.
- Sending a module back takes a reason, and only its owner can answer that.
- A decision is only saved for the details that its signer saw, with the verdict that they gave. It signs nothing else, and replaces no signature that they hadn't seen. One that's refused alters nothing (`signing.sign`).

That a signer is told of a change on their open sheet before they can sign for it is only tested, on generated runs of edits and presses. The compiler refuses a button that goes around that check.

### Canceling signatures
These are proved.
- A signature stops counting when the details that it examined change, and nothing else cancels it.
- A signature stays on its sheet until its module goes, or a new one for that step replaces it. Until then, one that's canceled or answered keeps its signer, verdict and note, and an owner's reply stays with it.
- A canceled signature records who made the change and when, and after that it doesn't change at all.
- An edit cancels just the signatures that examined the part that changed, on its own sheet and on its neighbors' (`redesign`).
- A new module cancels just the joint that it comes between (`add`). One that's taken out loses its signatures, and cancels just its neighbors' for their joints with it (`take_out`). A new order cancels just the joints that it parts (`reorder`).
- Each of those four functions records its kind of change on what it cancels, with the name of any module that was edited, submitted or taken out.

### Joints and tolerances
These are proved.
- A joint is said to fit exactly when the table above accepts it (`Joint.fits`). A fault is found exactly when something is outside that table (`Subject.faults`).
- Two tracks within 1.0 mm of each other are always paired (`Joint.pairings`).

That an end has a rail height exactly when it has tracks is checked whenever an end is made or read. How the other tracks are paired, and where each end is drawn, are only tested.

### Shows, lineups and locks
These are proved.
- Only a coordinator adds, edits or deletes a show, and a lineup and its locks don't change while its show is over. Just when it's over is only tested.
- Only its owner submits or changes a module, and only they or a coordinator take it out. Only a coordinator changes the order of those that stay.
- A new module goes where it was asked for, if that place is still there and isn't locked (`add`). A new order is taken exactly when it lists each module once and parts no locked joint (`reorder`).
- Two locked modules stay side by side, in the same order, until their joint is unlocked or one is taken out.
- Only a coordinator, or the owner of both modules, locks or unlocks a joint, and that changes no module and no signature. Otherwise a lock only goes when one of its modules does.
- Locking or unlocking sets just the joint that was asked for, and alters nothing if it's refused (`locks.set`).
- No two modules in a lineup share an id, except that a new module's id and the sample's are checked at run time.

### Handovers
These are proved.
- Only its owner or a coordinator hands a module over, and never to someone whose approval stands on it. That changes no measurement, place, lock or signature, and no other module's owner.
- The module goes to the member who was chosen, and only if it hasn't changed hands since it was shown. The same modules are cleared afterward, and no other show changes. A handover that's refused alters nothing (`handovers.hand_over`).

That the new owner is a member who can act in the show is only tested.

### Suggested orders and best places
It's proved that "Best place" picks the unlocked place that rates best, and on a tie, the one furthest east (`Survey.best_place`). Telling which places are locked, rating them as NOTES.md says, and reading the ends, approvals and locks off the board are only tested.

A suggested order is checked on every call: it has every module once, keeps every lock, and rates no worse than the saved order. The search itself is only tested, against every order of up to 7 modules, and against every move of a module or a run for 12, 13 and 24. A script times it for 60.

### Names and email addresses
Nothing about what a name may be is proved. It's checked on every change that nobody is given another member's name, and that a new name for a member, a module or a show has a visible letter or digit, and no control or direction character. Which characters count, and that a show's modules have different names, are only tested.

That only real coordinators see email addresses is only tested, by playing scenes twice with different addresses and comparing everyone else's replies. The compiler also refuses a lookup of an account outside src/people.stet and src/sample_members.stet.

### Sample members
These are proved.
- A sample member changes no show but the sample, whatever their role.
- A sample member is refused the permission that it takes to invite someone, or to withdraw, disable, enable, remove or give a role to someone else (`access.account_permission`). No other function gives it.
- Removing the sample club leaves a show just as it was if anyone but a sample member owns a module in it (`sample.remove`).

That a sample member renames nobody else is checked on every change. Recognizing one by their address is only tested, and so is leaving them out of other shows' buttons and waiting lists.

### Everything else
The rest is only tested, including accounts and roles, the whole page, and that a valid request is accepted. The server is compared with a plain model of the rules, on generated actions. Other tests cover screens that are out of date, forms that are reloaded, long names on a phone, data that an earlier build saved, people acting at once, lost replies, crashes and strangers. Two follow this page: test/starting_it.sh starts the built server as shown, and src/readme.tests plays the example.

## Putting it online

**Only the start of this has been tried, and Stet's web pages are still experimental.** The release has been built and run on one machine, with HOSTS and DATA_THERE. Verifying it, the Dockerfile, and making or restoring a backup haven't been tried, since they need Stet's extra tools, which are a separate download. Nor has serving it behind a proxy or to another machine, or sending mail through a real service.

1. Run `stet release --verify --target x86_64-linux-gnu`, which builds the app in out/.
2. Run `stet deploy docker`, which should add a Dockerfile and out/backup.
3. Ship everything in out/ to a hosting service, and give it these settings.

| Setting | What it says |
|-|-|
| HOST, PORT | HOST=0.0.0.0 serves other machines. PORT is 8080 by default. |
| HOSTS | The names that people call it by, separated by commas, such as modules.example.com. The server refuses any other, apart from an address or a local name such as localhost. |
| STET_BEHIND_PROXY | `https` says that a proxy in front of it handles TLS. With no proxy, as on a local network, set it to `none`. Passwords and cookies then travel unencrypted. |
| DATA | The folder that it saves in, which has to be on a disk that lasts. |
| DATA_THERE | Set this to 1 after the first start, so that it won't start empty if that disk is missing. |
| ADMIN_EMAIL, ADMIN_PASSWORD | These add a coordinator. Use an address that's yours, since its mail can reset the password. If no coordinator can sign in, a new address adds another. |
| SMTP, SMTP_LOGIN | The mail relay's HOST:PORT, and user:password@HOST if it needs a login. |
| MAIL_FROM, SITE_URL | The sender's address, and where a mail's links lead. |

Back the data up with `out/backup --from FOLDER --to NEW_FOLDER`, and never with cp. Do that before an upgrade too, since an earlier build may not open what a later one has saved. Try restoring a backup before you rely on one. A damaged log in that folder usually stops the server from starting, but if one is cut short after a crash, it starts with no warning and without the changes that were cut off.

## Reading the code

The server is in src/, the page is in site/, and what both use is in share/.

- share/subject.stet says what each signer examines, and is the place to start. src/lineup.stet, src/lineup_changes.stet and src/signers.stet build on it.
- src/state.stet says what's saved, and src/rules/ has the rules for every change, with a file for each subject. No table is private, since every member may see every row.
- src/access.stet says who may do what, and share/stale_press.stet says what stops a decision on details that have changed.
- src/outcomes.stet and src/readiness.stet have only claims and their proofs.
- share/ordering.stet says which order is better, and share/order_search.stet looks for one. Both run in the page.
- The page starts at site/src/app.stet.

The page uses Stet's look, data_table, sortable, dialog, drafts, menus, toasts and tooltips. It leaves out zoomable, since the strip wraps so that all of it can be read at once; diff_view, since a canceled signature lists a few measurements and not a document; tabs and panes, since a sheet shows its four steps together; and combobox, since a place is picked from the lineup in order, and a club's members fit in a plain select.
