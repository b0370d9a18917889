# Reviews

## 8 January 2027, of 697b38d
One bug was found. I couldn't break the rules for air, runs or double bookings while the clock ran forward.

### Bug: a specimen's bench time includes other specimens
**Input.** On Monday 1 March 2027, amina works with the Pen on "Phacops 1" 09:00–09:50, "Phacops 2" 10:00–11:00 and "Phacops 3" 13:00–15:00. At 18:00 she opens My bookings, which says "Search for a specimen to see how long it has taken", and searches for `Phacops 2`.

**The right answer** is that one booking, and "1 h in all". README.md says that people can "add up their bench time for a specimen". Neither of the other two rows shows a 2 in its day, time, specimen or tool.

**The program** lists all three and says "3 h 50 min in all", in Chromium too. So do `Phacops 1` and `Phacops 3`, and putting the name in quotes finds nothing. Letters go wrong as well: with 30 min on "Drotops A" and 15 min on "Drotops B", `Drotops A` gives 45 min. In the same box, `Monday` and `1 March` find nothing, though every row shows them.

### For the owner to decide
README.md or NOTES.md names each of these. I tried them, and they could hurt someone.
1. **A switch can be undone by half.** amina has the Pen 09:00–11:00, and switches to the Needle at 09:31. If the owner takes the Needle out of service before 09:35, it isn't counted as in use, and she's left with the Pen until 09:35 and a notice. Ending her job in those minutes also cancels the second part, though its question says that work under way stays. The ticket says "She never loses the old tool without getting the new one."
2. **A sitting has no "Switch tool" once its job has ended,** though it's under way. She has to finish early and book again, which is what the ticket set out to spare her. This is the open question in NOTES.md.
3. **A clock that's set back can erase work, and a rest with it.** amina works 09:30–11:30. The server's clock goes back 2 h 30 min, she cancels that booking, and the clock is put right. hassan can then book 11:35–13:35, so the compressor runs for over 4 h with a five-minute pause.
4. **An invitation from before senders were saved outlasts its sender.** In test/earlier_data.py's data, Karim is disabled and his invitation to a new *owner* stays open. After an upgrade, look through People for invitations with no "Invited by".
5. **One preparator can fill the book.** With a tool that takes the whole supply, four jobs left nobody else five minutes in the next 90 days.
6. **A name can pass for another's.** Beside "amina", hassan could become "amina" followed by a blank braille cell (U+2800) or a control character (U+0001), or "ａｍｉｎａ" in full-width letters.

### What else was tried, and held
- **On the built server:** a stranger's calls; nine switches at once; 3,000 random bookings from 12 threads, with the air, runs and clashes recounted by the minute; six jobs of 200 hours; the job of 2,400 sittings; two conflicting changes to the hours; a restart; a data file cut short and a second server on the same data, which both keep it from serving; inviting an existing, disabled or higher-ranking person; and Arabic and markup in a specimen.
- **Through the page:** Change and Finish left open across a switch; a question left open while its run changes; a job whose replies are lost for 20 minutes, with a restart; days in the years 1 and 9999, and on both sides of the 90th day; a job of 1,200 sittings, booked and ended; and each tool's openings against the server's answer for every five minutes, in six random books.
- **The proofs:** in a scratch copy, `stet prove` still passed with four slips put in. A change saved other times than were asked for, a new booking lost its specimen, a job was saved with the wrong time needed, and staff couldn't finish another's booking. The program has none of these faults, but they aren't proved absent.
- **Not tried:** a night when Morocco changes its clocks, since this build's zone data has none to come.

## 8 January 2027, a second review, of 999475e
This looked where the one above didn't: at what Chromium draws, accounts, mail and the data folder. Two bugs were found, both in what the page shows. Neither changes what's saved. The code is the same as above, so that review's bug is still there.

### Bug 1: the timeline writes an Arabic name backwards
**Input.** Invite two preparators, "محمد أمين" (Mohamed Amine) and "أمين محمد" (Amine Mohamed). Each books a different tool for tomorrow, 09:00–11:00. A third person opens that day in Chromium.

**The right answer** is each person's own name on their bar, as it is in "Runs and bookings" just below. Any owner would expect the timeline to say who has a tool. The app's words are English, but it accepts these names, and the workshop is in Morocco.

**The program** draws a name's words in the opposite order. Mohamed Amine's bar reads "Amine Mohamed" and the other way round, so each is shown with the other's tool. It doesn't take such a pair: "عبد الله العلوي" (Abd Allah Alaoui) is drawn as "العلوي الله عبد" (Alaoui Allah Abd). The page's text is in the right order, so it takes a picture or the words' positions to see this.

### Bug 2: on a phone, the booking form hides the chosen times
**Input.** Someone has a tool tomorrow, 09:00–11:00. In Chromium, emulating a phone 390 pixels wide, another person opens that day, presses "Book a tool", and chooses another tool, From 10:15 and Until 10:45.

**The right answer** is a form that shows 10:15 and 10:45, so that they can check them before "Book it". SPEC.md has people reserve a time, and README.md says that the selects were chosen for phones.

**The program** shows "10…" in both fields. The only whole times in the form are the run's, in "It fits, in a run 09:00–11:00", which aren't the ones that will be booked. At 360 and 375 pixels just the first digit shows, as in "1…". "Book a job" cuts its From and Until in the same way. At 412 pixels the times fit. The exact width may vary with a phone's font, and no real phone was tried.

### For the owner to decide
NOTES.md names the first two.
1. **New figures make a good morning look like a broken rule, for good.** amina works 09:00–11:00 and 11:30–13:30, with the full 30 min of rest. At 14:00 the owner makes the rest 45 min and the supply 60. That day then shows one run, "4 h 30 min of 2 h", and "70 L/min" beside "The supply is 60". It still does two days later, with nothing to say that the figures had changed.
2. **One very large job holds up everyone's bookings.** With 720 bookings a day, saving a job of 2,400 sittings took 8 seconds, and another person's booking waited 7.5. Reading the book wasn't held up.
3. **Nobody in the app is told that an invitation failed.** If the mail relay refuses the address, or the link's week runs out, the person is still listed as invited. Only the server's log has the refusal.

### What else was tried, and held
- **Accounts:** two owners demoting each other at once; withdrawing someone who has joined; addresses in another case, in Arabic or with a line break; a link after a new password, after disabling and after it expired; ADMIN_EMAIL set to an invited, existing or disabled person; and one person's repeat key sent by another.
- **Mail,** with a relay on the loopback address: a refused and a stalled address before a good one, a relay that's down until after a restart, SITE_URL with and without a last slash, and no mail settings.
- **The data folder:** missing with DATA_THERE, reached through a link, and replaced while in use, when bookings are refused and none is falsely confirmed.
- **In Chromium:** a day typed key by key; double clicks on "Book it"; a reload in the middle of a job's form; odd numbers for a job's hours and the supply; Back after signing out; signing in as someone else while another tab has a form open; being demoted or disabled with a screen open; the server going away and coming back; and names of emoji, control characters or 100 letters. A day with 720 bookings was drawn in 2 to 4 seconds.
- **In scenes:** forms left open over midnight, a forecast while offline, a job's rest booked after its person was disabled and enabled, and the bench time's total over a job of 99 hours, searched with accents and in Arabic.
- **Not tried:** a backup and its restore, since `stet deploy docker` needs one of Stet's extra tools that wasn't installed. For the same reason `stet release --verify` passed without verifying. As the issue asked, README.md's account of the proofs wasn't checked again.
