# Notes

## Open questions
None.

## Who may do what
- **A visitor** can only sign in or reset a password. Members are invited by a coordinator.
- **Every member** sees every show, module and signature. They submit modules, change, hand over and withdraw their own, sign for the modules next to theirs, and lock or unlock a joint between two of their own.
- **A track inspector** also signs for curves, track positions and rail heights. **A wiring inspector** signs for wiring.
- **A coordinator** adds, edits and deletes shows, reorders a lineup, locks or unlocks any joint, hands over or takes out any module, manages people, and loads and removes the sample club. Only they see email addresses. They can't change anyone else's measurements, or sign as an inspector.
- **A sample member** has their role in the sample show alone. So a sample coordinator manages that show and nothing else. They aren't offered People or the sample club's panel, and their requests for those are refused. They can read other shows, which offer them nothing to do and never wait on them. Real members can act in the sample show.

## Rules that always hold
1. A module is cleared exactly when all its signatures are current approvals: track, wiring, and one from the neighbor on each side that has one.
2. Nobody signs for their own module, or is handed one on which their approval stands.
3. A signature is in the name of whoever gave it, and only the right person can give it.
4. A signature covers only what its signer examined. It's canceled when that changes, and otherwise it stands.
   - The track inspector examines the tightest curve, and the tracks and rail height at both ends.
   - The wiring inspector examines the wiring.
   - A neighbor examines the two ends that meet, and so a different module next door has to be signed for afresh.
5. Signing for details that have since changed is refused, and alters nothing.
6. Approvals come in order: track, then wiring, then the two neighbors in either order.
7. Nothing outside the club's tolerances is approved. So an end that has tracks is never approved with its rails out of tolerance.
8. A module's two inspections are passed by two different people.
9. Only its owner submits or changes a module, and only they or a coordinator take it out.
10. Only a coordinator manages shows or reorders a lineup.
11. Once a show is over, its lineup, locks and signatures don't change.
12. A signature is only ever replaced by a new one, canceled by a change, or answered by the module's owner if it sent the module back. It goes when its module does, and is never rewritten. An owner's reply stays with it through any change.
13. Nobody is given a name that another member has, even one who has left.
14. A sample member never changes any show but the sample, whatever their role.
15. A signature that's canceled names the person whose change canceled it, and nothing rewrites that. Those that were canceled before this was recorded name nobody.
16. Two locked modules stay side by side, in the same order, until their joint is unlocked or one is taken out.
17. Only a coordinator, or a member who owns both of its modules, locks or unlocks a joint.
18. A suggested order has every module once, keeps every lock, and is never worse than the saved order.
19. Asking for a suggested order or a best place changes nothing.
20. Only its owner or a coordinator hands a module over.
21. A handover changes no measurement, place, lock or signature, and no other module's owner.
22. Nobody signs for details that changed on their open sheet without first being told.
23. Removing the sample club never deletes a real member's module.
24. A sample member never sees another member's address, or changes anyone else's account.

## Which order is better
The first of these that differs decides, and fewer is better. A module is never turned around or left out, and only orders that keep every lock count.
1. Joints that don't fit.
2. Joints where two blank ends meet.
3. Current approvals that it would cancel.
4. Joints of the saved lineup that it would part.

- "Suggest an order" works from the saved lineup, whatever has been dragged, and only arranges the dialog's list. The same lineup, signatures and locks give the same suggestion. Sixty modules take under two seconds.
- With up to 12 modules, no order is better than the suggestion. With more, no move of one module or one run of neighbors would make it better, and the dialog says that a better order may exist.
- If nothing better than the saved order is found, the dialog says so and shows that order. What it says of a suggestion goes once the list is dragged, or the lineup, its joints' approvals or its locks change.
- The dialog marks each joint that wouldn't fit, and counts those that don't fit now and wouldn't afterward.
- It marks each joint where two blank ends would meet "No train can cross". It counts those too, now and afterward, unless both counts are zero.
- On the form for submitting, each place says whether the ends as typed would fit, or how many of its new joints wouldn't. "Best place" selects the place that gives the best order, and on a tie, the one furthest east. Both need valid ends, which may be out of tolerance, and nothing else. Typing never changes the selected place.

## Locks
- A joint is locked and unlocked on either of its sheets. The strip and the reorder dialog show the lock too. Whoever may lock a joint may also undo someone else's lock on it.
- A submission at a locked joint, or a reorder that parts one, is refused and names the two modules, even for a coordinator. If an order parts several, the refusal names the westernmost, and the dialog warns of them all.
- Locked modules may move together. They're dragged one at a time.
- The form doesn't offer a locked place. If the chosen one gets locked, the form says so, and keeps the choice and all that was typed.
- Locking and unlocking cancel nothing and clear nothing, and editing a module leaves its locks.
- A module that's taken out takes its locks with it, and the joint that's left is unlocked.
- Locking or unlocking two modules is refused if they're no longer neighbors, or have changed sides. Locking a joint that's already locked does nothing, and nor does unlocking one that isn't.

## Handovers
- "Hand over" is on a module's sheet, and makes another member its owner at once, in that show alone. They aren't asked. From then on they do all that an owner does, and whatever waited on the owner waits on them.
- It lists by name everyone but the owner who can act in that show. So it leaves out those who have left, those who haven't accepted their invitation, and outside the sample show, the sample members. A request that names one of them is refused.
- A handover to someone whose approval stands on the module is refused, and says which steps are in the way. Once those have been sent back it goes through, and someone else signs them.
- A coordinator may hand a module to themselves, and is then its owner like any other.
- What the former owner signed for the modules next door stands, in their name. So does what a stand-in signed while one member owned both sides. Only whoever signs for that step now can send it back.
- Having sent a module back doesn't keep anyone from being handed it. That step then waits on their reply, and someone else signs it.
- A reply that the former owner gave stays, and still reads "The owner replied".
- A handover is refused if the module has changed hands since it was shown, even if it has come back to the same owner. That dialog then has to be opened again. An edit or a move since then doesn't stop it.

## Other rules
- A joint has two signatures, one for each module. Moving one of its ends cancels both.
- If one member owns both sides of a joint, a track inspector or a coordinator stands in for the neighbor.
- An inspector's own module needs another inspector of the same kind. If the club has none, the layout says so.
- Nothing out of tolerance is waved through. A signer can only send it back. Once its turn has come, such a step reads "Out of tolerance" in place of "Ready to sign", and waits on its signer.
- Approvals stand when a tolerance is tightened, so a module that's now outside it still says "Cleared".
- An end with no tracks has no rail height, and one that was saved for it earlier counts for nothing. Two blank ends always fit, and still take both signatures. A blank end against tracks doesn't fit, and the only faults are the tracks with nothing to meet.
- At a joint, two tracks within 1.0 mm of each other are always paired, in the drawing and in the words. The others are paired from front to back, but never across such a pair. Where one side has more, those that line up worst are left over, and have nothing to meet.
- If tracks are left over at a joint whose ends have equally many, the strip's tag and the reorder dialog count them, as in "2 unmatched", even if others miss too.
- When a blank end gets its first track, the form suggests a rail height of 8.0 mm, unless one was typed there before.
- A module takes its place when it's submitted, without the coordinator's acceptance, even between two cleared modules. The form warns what that cancels.
- A canceled signature says who made the change, when, and whether they edited a module, submitted one, took one out or reordered the lineup. The module is named as that change left it, or as it was when taken out. Later changes don't alter this, and it goes when the signature is replaced.
- A signature that was once canceled only for a blank end's height now reads "It was changed, and then changed back", since no screen may show that height.
- Once a step's details change on an open sheet, the signer's next decision on that step saves nothing, and says that they've changed. Pressing again works, but the rest of a double click doesn't count. That holds whoever made the change, and even if it brought the button or the whole step, or was changed back.
- Changing a measurement back doesn't restore a signature. But someone whose sheet showed the first values all along may still sign, since those are the values that they examined.
- A sheet keeps only the latest signature for each step. A module that's taken out loses them all.
- Nobody signs for a module's name or length, so changing those cancels nothing.
- Sending a module back takes a written reason. It then waits on its owner, until they change what was examined or reply and ask for another look.
- A signer can change their mind: they may send back what they approved, or approve what they sent back. So may another inspector of the same kind.
- A decision is also refused if someone else has decided the same step since it was shown.
- A module's form is kept on the member's device, even after they sign out, until they save it or press Cancel.
- If a module arrives while a coordinator is reordering, their dialog keeps its order and puts the newcomer after its west neighbor.
- A signature stands if its signer later loses their role or leaves.
- A step can wait on someone who hasn't accepted their invitation. Only People says that they can't sign in yet.
- A show is over when its last day has ended in every time zone. A coordinator can still rename or delete it, or reopen it by moving its dates. New dates can't end on a day that has passed.
- A lineup holds up to 60 modules, and an end up to 4 tracks, at least 30 mm apart. A module isn't given a name that another in its show has.
- Members choose their own names. All that they've signed or canceled shows the new name, even in past shows.
- Only visible letters, with their accents, and digits tell one name from another. Case, a letter's form, spaces, punctuation and symbols don't, so "Birch 1.2" is the same as "birch 12". A first coordinator or a sample member whose name is taken gets a number after it.
- A member's, module's or show's name is refused if it has no visible letter or digit, or has a control character, or one that sets the direction of text.
- A name that's already saved stays, and never stops a change that leaves it as it is. If two saved names count as the same, either can only be changed to one that's free, even if just its case would change.
- The sample show arrives with its members' modules and signatures already in it, which is the one exception to rules 3, 9 and 12.
- The question before the sample club is removed names its show as it's called now, if it's still there. Removal is refused, and alters nothing, while anyone but a sample member owns a module in that show, even a coordinator or someone who has left. The refusal names the show, counts those modules, and says to take them out or delete the show first.
- What sample members did in other shows before rule 14 stays, and a coordinator can hand their modules over or take them out. Until then, a step that needs such a module's owner waits on "an owner who has left".
