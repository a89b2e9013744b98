# Reviews

## 2027-01-09, of 299ee03 (after handovers)
One small bug, in names. No lost data, no panic, and no module cleared with a signature missing or out of date.

**Tried on the built server:** data saved by the build before handovers, a restart, a visitor, and 40 rounds of simultaneous handovers. Also odd names, addresses and dates, and six shows of 60 modules with 300 members and the longest notes, where the desk's query took 0.1 s.

**Tried on the page:** a handover while an edit, a "Take out" question or another handover was open, and while the recipient was renamed or disabled. Also going offline, a lost reply with a crash, Back and Forward, two reorders at once, and drafts after a closed tab or a change of account. Also numbers typed in three languages, the sample's suggestion, a phone, and six runs of up to 150 random steps in Chromium.

### Bug
1. **An invisible character lets a member sign under another member's name.**
   - Input: the club has Tess and Walt. Under "Name and password", Cy saves "Tess" followed by U+2800, a blank Braille cell. Ann saves U+202E, a right-to-left override, followed by "tlaW". Both approve their joints with Birch.
   - Right answer: both names are refused, as "Tess" followed by U+200B is. NOTES.md says that nobody is given another member's name (rule 13), and that names that differ only in invisible characters count as the same. Neither uses a look-alike letter, which is the gap that README.md gave.
   - What happened: both were saved. Birch's east joint read "Approved by Tess now", and its west one "Approved by won Walt". With Ed named "Ann" and U+2800, "Hand over" listed Ann twice, and choosing the second gave Birch to Ed. The strip then showed its owner as Ann.
   - Likewise, a show took a second "Birch" with U+2800 after it. A name that's only U+00AD, a soft hyphen, was saved, and its sheet showed no owner.

### For the owner to decide
README.md or NOTES.md allows each of these. Each was tried, and could hurt someone. The worst is first.

1. **A coordinator can overrule a neighbor, or edit anyone's module, by borrowing it.** Bo sent Alder's east joint back. The coordinator handed Bo's Birch to themselves, approved that joint, changed Birch's length from 1200 to 900 mm, and handed it back. Alder read "Cleared", and Bo's reason was gone. Birch's sheet and Bo's desk showed nothing of it, since no screen says that a module has changed hands. The only sign was "Approved by Coordinator" on Alder's sheet. Should handovers show on the sheet, or a coordinator be kept from taking a module?
2. **A cleared module can't be handed straight to its neighbors or its inspectors.** This is NOTES.md's open question. Bo's list for Birch offered Ann, Cy, Tess and Walt, though all four had approved it, and his handovers to Ann and to Tess were refused. The way round is to send back a module that has nothing wrong with it.
3. **Only the reorder dialog says "No train can cross".** Once the sample's suggestion is saved, the strip's tag between Summit Loop and Harbor Terminal reads "Fits". On the form for submitting, "Best place" put a blank end against another, and said only "fits".
4. **A sample member who's made a coordinator can take over the real club.** Gus, who has the sample members' shared password, invited a new coordinator and disabled the real one.
5. **A coordinator can inspect their own module through other accounts.** They invited two more addresses as inspectors, and passed both inspections.
6. **A reopened show can't get its real dates back.** After moving a past show's last day forward, putting it back was refused with "That day has already passed."
7. **Tightening a tolerance leaves modules "Cleared".** Rebuilt to need a 12 AWG bus, the server still counted three 14 AWG modules as cleared.
8. **A former owner's reply reads as the new owner's.** Bo replied "I've mended it" and handed Birch to Di. Her sheet read "The owner replied", with no name.
9. **A step can wait on someone who can't sign in.** With Tess disabled and Una only invited, Birch's track inspection waited on Una, and nothing said that the club lacked an inspector.

## 2027-01-09, of 4cf65ce (a second look at the same code)
One bug, which takes unlucky timing. No panic. The bug and the gaps above aren't repeated here.

**Tried on the built server:** invitations that were repeated, disabled or for a taken address, and a reset link after a change of password. Also 30 rounds of two coordinators demoting each other at once, ADMIN_EMAIL set to a disabled, ordinary or invited member, and deleting, removing and reloading the sample. Also a mail relay that refused an address or was down across a crash, four forms of SITE_URL, HOSTS and a foreign origin, and two servers on one folder.

**Tried on its data:** a log with a flipped bit, or an empty one, stops the server from starting. So does one that's cut short after a clean stop. One that's cut short after a crash starts with no warning, and without the changes that were cut off.

**Tried in Chromium:** edits and other decisions while a signer was pressing or typing, double clicks, one form in two tabs, and drafts that clashed with a later edit or a new neighbor. Also wrong measurements, notes with line breaks, dates in far time zones and up to 9999, and a role or an account changing under an open tab. Also dragging while a module arrived, a lineup emptied under the reorder dialog, the tables' searches, the strip at 60 modules, and the dark theme. Scenes covered an expired invitation, and a show ending under an open form.

**Not tried:** the Dockerfile and out/backup, since `stet deploy docker` needs a tool that wasn't installed.

### Bug
1. **A press that's aimed at "Send back" can approve measurements that have only just changed.**
   - Input: Bo's Birch has a 600 mm curve, and Tess sends it back. Bo changes it to 700 mm, which is still too tight. Tess opens Birch's sheet afresh, in a window of 1280 by 900. Its only button is "Send back", and she points at it. Just before she presses, Bo saves a 900 mm curve, and moves the tracks at both ends from 100 and 150 mm to 120 and 170.
   - Right answer: nothing is saved, and she's told that the details have changed. SPEC.md says that a signature covers only what its signer examined, and that signing for details that have since changed is refused (rules 4 and 5). The page does stop her press after the same edit if the curve was 800 mm when she opened the sheet.
   - What happened: "Approve track inspection" appeared under her pointer, and the press went through. The step read "Approved by Tess", for a curve and tracks that she hadn't examined, and Birch moved on to Walt. That happened with the press 0, 0.3 and 1 s after the sheet was redrawn. She does get "You've signed for the track inspection.", and can then send it back.
   - It depends on where the new button lands. With just the curve or one end changed, or at a phone's width, the press missed it.

### For the owner to decide
NOTES.md or the page allows each of these. Each was tried, and could hurt someone. The worst is first.

1. **"Remove the sample club" deletes a sample show that has become a real one.** The coordinator renamed it Autumn Meet and took out its modules. Real members submitted three, and real inspectors and neighbors cleared them. Nothing under Shows marked it as the sample any longer. The question didn't name it, and said "Its show and its members' accounts will be deleted. Your own shows stay as they are." Autumn Meet then went for good. Should the question name the show, and count the real members' modules in it?
2. **Any member can cancel the approvals at every unlocked joint.** Ed, who had no module, submitted one at each of the two joints and took it out again. The lineup was just as before, but Alder, Birch and Cedar were no longer cleared, and all four joint signatures had to be given again. Should a place between cleared modules need the coordinator's acceptance?
3. **A second inspector's approval erases the first one's objection.** Tess sent Birch back with "Cracked frog". Una approved it, with no edit and no reply from Bo. Birch was cleared, the reason was gone from the sheet, and nothing told Tess.
4. **A different module can take over a cleared one's signatures.** Bo changed Birch's name to Quarry, and its length from 1200 to 4000 mm. It stayed cleared, though nobody had inspected Quarry. Should a new length cancel the inspections, or at least show on the sheet?
5. **The sample's shared password opens the real shows for reading.** Signed in as Hank, anyone who was given it to try the app could read the real show's sheets.
