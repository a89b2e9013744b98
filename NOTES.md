# Notes

## Open questions
None.

## Rules that always hold

### Signatures
1. A module is cleared exactly when all its signatures are current approvals: track, wiring, and one from the neighbor on each side that has one.
2. Nobody signs for their own module, or is handed one on which their approval stands.
3. A signature is in the name of whoever gave it, and only the right person can give it. That's an inspector of the right kind, or for a joint, the owner of the module across it. If one member owns both sides, a track inspector or a coordinator stands in.
4. A signature covers only what its signer examined. It's canceled when that changes, and otherwise it stands, even if its signer loses their role or leaves.
   - The track inspector examines the tightest curve, and the tracks and rail height at both ends.
   - The wiring inspector examines the wiring.
   - A neighbor examines the two ends that meet, so a different module next door has to be signed for afresh. A joint has a signature for each of its modules, and moving either end cancels both.
   - Nobody examines a module's name or length.
5. Nobody signs for details that they haven't seen. A decision on details that have since changed is refused, and alters nothing. So is the signer's next decision on a step whose details changed on their open sheet, and they're told why. That holds whoever made the change, and even if it brought the button or the whole step, or was changed back. Pressing again works, but the rest of a double click doesn't count.
6. Approvals come in order: track, then wiring, then the two neighbors in either order.
7. Nothing outside the club's tolerances is approved. Its signer can only send it back.
8. A module's two inspections are passed by two different people.
9. A signature is only ever replaced by a new one, canceled by a change, or answered by the module's owner if it sent the module back. It goes when its module does, and is never rewritten. An owner's reply stays with it through any change.
10. A signature that's canceled says whose change canceled it, and when. Later changes don't alter that.

### Modules and shows
11. Only its owner submits or changes a module, and only they or a coordinator take it out.
12. Only its owner or a coordinator hands a module over. That changes its owner in that show, and nothing else: no measurement, place, lock or signature, and no other module's owner. So what the former owner or a stand-in signed still stands, in their name.
13. Only a coordinator adds, edits or deletes a show, or reorders a lineup.
14. Once a show is over, its lineup, locks and signatures don't change.
15. Two locked modules stay side by side, in the same order, until their joint is unlocked or one is taken out. They may move together, or be edited. A submission or a reorder that would part them is refused, even a coordinator's. A module that's taken out takes its locks with it, and the joint that's left is unlocked.
16. Only a coordinator, or a member who owns both of its modules, locks or unlocks a joint, whoever locked it. That cancels nothing and clears nothing.
17. A suggested order has every module once, keeps every lock, and is never worse than the saved order. Asking for one, or for a best place, changes nothing.

### People
18. Nobody is given a name that another member has, even one who has left, and no module is given a name that another in its show has. Only visible letters, with their accents, and digits tell names apart. Case, a letter's form, spaces, punctuation and symbols don't, so "Birch 1.2" is the same as "birch 12".
19. A sample member has their role in the sample show alone, whatever that role is. They never change another show or anyone else's account, or see another member's address. So a sample coordinator isn't offered People or the sample club's panel, and their requests for those are refused. Other shows offer a sample member nothing to do, and never wait on them.
20. Removing the sample club never deletes a real member's module. It's refused, and alters nothing, while anyone but a sample member owns a module in the sample show, even a coordinator or someone who has left.

The sample show arrives with its members' modules and signatures already in it, which is the one exception to rules 3, 9 and 11.

## Other rules
README.md has the tolerances, and the limits that a club should know.

### Accounts
- A visitor can only sign in or reset a password. Members are invited by a coordinator.
- Only a coordinator manages people, sees their email addresses, and loads or removes the sample club.

### Names
- Members choose their own names. All that they've signed or canceled shows the new name, even in past shows.
- A member's, module's or show's name is refused if it has no visible letter or digit, or has a control character, or one that sets the direction of text.
- A first coordinator or a sample member whose name is taken gets a number after it.
- Withdrawing an invitation ends its link, and frees its name.

### Shows
- A show is over when its last day has ended in every time zone. A coordinator can still rename or delete it, or reopen it by moving its dates. New dates can't end on a day that has passed.

### Submitting and editing
- The forms for submitting and editing, and the reorder dialog, list the approvals that saving would cancel.
- A module's form is kept on the member's device, even after they sign out, until they save it or press Cancel.
- When a blank end gets its first track, the form suggests a rail height of 8.0 mm, unless one was typed there before.

### Joints
- A joint of two blank ends takes both signatures, like any other. A blank end against tracks doesn't fit, and the only faults are the tracks with nothing to meet.
- Two tracks within 1.0 mm of each other are always paired, in the drawing and in the words. The others are paired from front to back, but never across such a pair. Where one side has more, those that line up worst are left over, and have nothing to meet.
- If tracks are left over at a joint whose ends have equally many, the strip's tag and the reorder dialog count them, as in "2 unmatched", even if others miss too.

### Signing
- An inspector's own module needs another inspector of the same kind. If the club has none, the layout says so.
- Once its turn has come, a step that can't be approved reads "Out of tolerance" in place of "Ready to sign", and waits on its signer.
- Sending a module back takes a written reason. It then waits on its owner, until they change what was examined or reply and ask for another look. If their account is disabled, it waits on "an owner who has left".
- A signer can change their mind: they may send back what they approved, or approve what they sent back. Another inspector of the same kind may do either in their place. A sheet keeps only the latest signature for each step.
- A decision is refused if someone else has decided the same step since it was shown.
- Changing a measurement back doesn't restore a signature. But someone whose sheet showed the first values all along may still sign, since those are the values that they examined.
- A canceled signature says whether the change edited a module, submitted one, took one out or reordered the lineup. The module is named as that change left it, or as it was when taken out.

### Handovers
- "Hand over" is on a module's sheet, and takes effect at once. The new owner isn't asked, and may be the coordinator who hands it over. From then on they do all that an owner does, and whatever waited on the owner waits on them.
- It lists by name everyone but the owner who can act in that show. So it leaves out those who have left, those who haven't accepted their invitation, and outside the sample show, the sample members. A request that names one of them is refused.
- A handover that rule 2 stops says which steps are in the way. Once those have been sent back, it goes through. Each such step then waits on the new owner's reply, and someone else signs it.
- Only whoever signs for a step now can send back what a former owner or a stand-in signed.
- A handover is refused if the module has changed hands since it was shown, even if it has come back to the same owner. That dialog then has to be opened again. An edit or a move since then doesn't stop it.

### Locks
- A joint is locked and unlocked on either of its sheets. The strip and the reorder dialog show the lock too.
- A refusal for a lock names its two modules. If an order parts several, the refusal names the westernmost, and the dialog warns of them all, from west to east.
- The form for submitting doesn't offer a locked place. If the chosen one gets locked, the form says so, and keeps the choice and all that was typed.
- Locking or unlocking two modules is refused if they're no longer neighbors, or have changed sides. Locking a joint that's already locked does nothing, and nor does unlocking one that isn't.

### Reordering
- Modules are dragged one at a time, even if they're locked together.
- If a module arrives while a coordinator is reordering, their dialog keeps its order and puts the newcomer after its west neighbor.
- The dialog marks each joint that wouldn't fit, and counts those that don't fit now and wouldn't afterward.
- It marks each joint where two blank ends would meet "No train can cross". It counts those too, now and afterward, unless both counts are zero.

### Which order is better
The first of these that differs decides, and fewer is better. A module is never turned around.
1. Joints that don't fit.
2. Joints where two blank ends meet.
3. Current approvals that it would cancel.
4. Joints of the saved lineup that it would part.

- "Suggest an order" works from the saved lineup, whatever has been dragged, and only arranges the dialog's list. The same lineup, signatures and locks give the same suggestion. Sixty modules take under two seconds.
- With up to 12 modules, no order that keeps the locks is better than the suggestion. With more, no move of one module or one run of neighbors would make it better, and the dialog says that a better order may exist.
- If nothing better than the saved order is found, the dialog says so and shows that order. What it says of a suggestion goes once the list is dragged, or the lineup, its joints' approvals or its locks change.
- On the form for submitting, each place says whether the ends as typed would fit, or how many of its new joints wouldn't. "Best place" selects the unlocked place that gives the best order, and on a tie, the one furthest east. Both need valid ends, which may be out of tolerance, and nothing else. Typing never changes the selected place.

### The sample club
- The question before the sample club is removed names its show as it's called now, if it's still there. A refusal under rule 20 names the show, counts the real members' modules, and says to take them out or delete the show first.

### What an earlier version saved
- A name that would be refused today never stops a change that leaves it as it is. If two saved names count as the same, either can only be changed to one that's free, even if just its case would change.
- A rail height that was saved for a blank end counts for nothing, and no screen shows it. A signature that was canceled only for such a height reads "It was changed, and then changed back".
- A signature that was canceled before causes were saved names nobody.
- A sample member may have a module or a signature in a real show. A coordinator can hand that module over or take it out. Until then, a step that needs its owner waits on "an owner who has left".
