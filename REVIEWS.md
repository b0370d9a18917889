# Reviews

## 8 January 2027, of 697b38d
One bug was found. I couldn't break the rules for air, runs or double bookings while the clock ran forward.

### Bug: a specimen's bench time includes other specimens
**Input.** On Monday 1 March 2027, amina works with the Pen on "Phacops 1" 09:00–09:50, "Phacops 2" 10:00–11:00 and "Phacops 3" 13:00–15:00. At 18:00 she opens My bookings, which says "Search for a specimen to see how long it has taken", and searches for `Phacops 2`.

**The right answer** is that one booking, and "1 h in all". README.md says that people can "add up their bench time for a specimen". Neither of the other two rows shows a 2 in its day, time, specimen or tool.

**The program** lists all three and says "3 h 50 min in all", in Chromium too. So do `Phacops 1` and `Phacops 3`, and putting the name in quotes finds nothing. Letters go wrong as well: with 30 min on "Drotops A" and 15 min on "Drotops B", `Drotops A` gives 45 min. In the same box, `Monday` and `1 March` find nothing, though every row shows them.

### For the owner to decide
README.md or NOTES.md names each of these. I tried them, and they could hurt someone.
1. **A switch can be undone by half.** amina has the Pen 09:00–11:00, and switches to the Needle at 09:31. If the owner takes the Needle out of service before 09:35, it isn't counted as in use, and she's left with the Pen until 09:35 and a notice. Ending her job in those minutes also cancels the second part, though its question says that work under way stays. The ticket says "She never loses the old tool without getting the new one."
2. **A sitting has no "Switch tool" once its job has ended,** though it's under way. She has to finish early and book again, which is what the ticket set out to spare her. This is the open question in NOTES.md.
3. **A clock that's set back can erase work, and a rest with it.** amina works 09:30–11:30. The server's clock goes back 2 h 30 min, she cancels that booking, and the clock is put right. hassan can then book 11:35–13:35, so the compressor runs for over 4 h with a five-minute pause.
4. **An invitation from before senders were saved outlasts its sender.** In test/earlier_data.py's data, Karim is disabled and his invitation to a new *owner* stays open. After an upgrade, look through People for invitations with no "Invited by".
5. **One preparator can fill the book.** With a tool that takes the whole supply, four jobs left nobody else five minutes in the next 90 days.
6. **A name can pass for another's.** Beside "amina", hassan could become "amina" followed by a blank braille cell (U+2800) or a control character (U+0001), or "ａｍｉｎａ" in full-width letters.

### What else was tried, and held
- **On the built server:** a stranger's calls; nine switches at once; 3,000 random bookings from 12 threads, with the air, runs and clashes recounted by the minute; six jobs of 200 hours; the job of 2,400 sittings; two conflicting changes to the hours; a restart; a data file cut short and a second server on the same data, which both keep it from serving; inviting an existing, disabled or higher-ranking person; and Arabic and markup in a specimen.
- **Through the page:** Change and Finish left open across a switch; a question left open while its run changes; a job whose replies are lost for 20 minutes, with a restart; days in the years 1 and 9999, and on both sides of the 90th day; a job of 1,200 sittings, booked and ended; and each tool's openings against the server's answer for every five minutes, in six random books.
- **The proofs:** in a scratch copy, `stet prove` still passed with four slips put in. A change saved other times than were asked for, a new booking lost its specimen, a job was saved with the wrong time needed, and staff couldn't finish another's booking. The program has none of these faults, but they aren't proved absent.
- **Not tried:** a night when Morocco changes its clocks, since this build's zone data has none to come.
