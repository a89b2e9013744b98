# Reviews

## 2027-01-09, of 299ee03 (after handovers)
One small bug, in names. No lost data, no panic, and no module cleared with a signature missing or out of date.

**Tried on the built server:** data saved by the build before handovers, a restart, a visitor, and 40 rounds of simultaneous handovers. Also odd names, addresses and dates, and six shows of 60 modules with 300 members and the longest notes, where the desk's query took 0.1 s.

**Tried on the page:** a handover while an edit, a "Take out" question or another handover was open, and while the recipient was renamed or disabled. Also going offline, a lost reply with a crash, Back and Forward, two reorders at once, and drafts after a closed tab or a change of account. Also numbers typed in three languages, the sample's suggestion, a phone, and six runs of up to 150 random steps in Chromium.

### Bug
1. **An invisible character lets a member sign under another member's name.**
   - Input: the club has Tess and Walt. Under "Name and password", Cy saves "Tess" followed by U+2800, a blank Braille cell. Ann saves U+202E, a right-to-left override, followed by "tlaW". Both approve their joints with Birch.
   - Right answer: both names are refused, as "Tess" followed by U+200B is. NOTES.md says that nobody is given another member's name (rule 13), and that names that differ only in invisible characters count as the same. Neither uses a look-alike letter, which is the gap that README.md gave.
   - What happened: both were saved. Birch's east joint read "Approved by Tess now", and its west one "Approved by won Walt". With Ed named "Ann" and U+2800, "Hand over" listed Ann twice, and choosing the second gave Birch to Ed. The strip then showed its owner as Ann.
   - Likewise, a show took a second "Birch" with U+2800 after it. A name that's only U+00AD, a soft hyphen, was saved, and its sheet showed no owner.

### For the owner to decide
README.md or NOTES.md allows each of these. Each was tried, and could hurt someone. The worst is first.

1. **A coordinator can overrule a neighbor, or edit anyone's module, by borrowing it.** Bo sent Alder's east joint back. The coordinator handed Bo's Birch to themselves, approved that joint, changed Birch's length from 1200 to 900 mm, and handed it back. Alder read "Cleared", and Bo's reason was gone. Birch's sheet and Bo's desk showed nothing of it, since no screen says that a module has changed hands. The only sign was "Approved by Coordinator" on Alder's sheet. Should handovers show on the sheet, or a coordinator be kept from taking a module?
2. **A cleared module can't be handed straight to its neighbors or its inspectors.** This is NOTES.md's open question. Bo's list for Birch offered Ann, Cy, Tess and Walt, though all four had approved it, and his handovers to Ann and to Tess were refused. The way round is to send back a module that has nothing wrong with it.
3. **Only the reorder dialog says "No train can cross".** Once the sample's suggestion is saved, the strip's tag between Summit Loop and Harbor Terminal reads "Fits". On the form for submitting, "Best place" put a blank end against another, and said only "fits".
4. **A sample member who's made a coordinator can take over the real club.** Gus, who has the sample members' shared password, invited a new coordinator and disabled the real one.
5. **A coordinator can inspect their own module through other accounts.** They invited two more addresses as inspectors, and passed both inspections.
6. **A reopened show can't get its real dates back.** After moving a past show's last day forward, putting it back was refused with "That day has already passed."
7. **Tightening a tolerance leaves modules "Cleared".** Rebuilt to need a 12 AWG bus, the server still counted three 14 AWG modules as cleared.
8. **A former owner's reply reads as the new owner's.** Bo replied "I've mended it" and handed Birch to Di. Her sheet read "The owner replied", with no name.
9. **A step can wait on someone who can't sign in.** With Tess disabled and Una only invited, Birch's track inspection waited on Una, and nothing said that the club lacked an inspector.
