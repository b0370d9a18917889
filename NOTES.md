# Notes

## Open questions
- **Does a short pause count toward a run's length?** The brief only says that it doesn't end the run. We count it, since that's safer for the compressor: a run lasts from its first start to its last end.
- **What if the owner tightens a limit that bookings already rely on?** The change is refused, and names a booking that's in the way. The owner cancels that, finishes it early or has it moved, and tries again. What's already over is never judged again.
- **Who may join?** Only people who are invited, since everyone who is in can read the whole book.
- **Which clock?** The workshop's wall clock (Africa/Casablanca), whatever a device says. Our time zone data (2026f) keeps Morocco on GMT, where older data still has it change its clocks for Ramadan. If the changes return, the app has to be built again with newer data. Bookings then keep their wall times, and a run across the night of a change would be miscounted by an hour.
- **What if the server's clock is set back by over a minute?** The book follows it, so work that was over counts as coming again, and rules 1, 3, 5 and 6 can be broken until that time has passed. That work can be cancelled. If its tool's draw has changed since, it counts the old one, and finishing it early fails with a server error. The alternative is a book whose time never goes back, but a clock that once ran a year fast would then close it for a year.
- **May two people show the same name?** They may, since real names repeat, and each chooses their own. So a preparator can appear in the book as a colleague, or as "Owner". The alternative is to refuse a name that's taken, or to let only staff change names.
- **Should disabling someone withdraw the invitations that they sent?** It doesn't, even an invitation to be an owner. Those are listed under People, and have to be withdrawn by hand.
- **How much may one person book?** There's no limit, so one preparator could use up every run for 90 days. Staff can cancel those. The alternative is an allowance for each person.
- **Which figures should past work be shown against?** Those at the end of its day. So if they're tightened at noon, the morning can read "80 L/min" beside "The supply is 30", though no rule was broken. The alternative is to keep the time of each change, and draw the day in parts.
- **Which language?** English, as the brief is. The workshop may well want Arabic or French.

## Rules that always hold
The air and the compressor:
1. The tools booked at any moment never draw more air than the supply, even when two people book together.
2. A pause shorter than the rest doesn't end a run, even across midnight. A pause of exactly the rest does.
3. No run is longer than the limit.
4. A tool is never booked twice at once, and nobody is booked on two tools at once.
5. A booking that isn't over is for a tool that's in service, and counts the air that the tool draws.
6. The past isn't rewritten. Time that has been worked stays in the book, and counts toward its run.

Who may do what:

7. A visitor sees nothing but the sign-in form.
8. A preparator sees the whole book. They book only for themselves, and change only their own bookings.
9. A foreman can also cancel or end anyone's booking, and invite or disable preparators. Nobody can take over another's booking, move it or make it longer. Only foremen and owners see email addresses.
10. Only an owner sets the compressor's figures, the opening hours and the tools, or gives out roles.
11. Someone whose booking is cancelled or ended by another person is told which, and by whom. Only they can see or dismiss that notice.

## Other rules
- Air is in whole litres a minute. The longest run is from 5 minutes to a day, and the rest from 1 minute to a day.
- Bookings start and end on five-minute marks, within one day's opening hours, up to 90 days ahead. One may start at the mark that has just gone by.
- A booking that has begun can't be cancelled or moved. It can be made longer or shorter, or finished at the next mark.
- An opening can be booked whole, but taking one may close another. Openings begin at the next mark.
- New opening hours leave existing bookings alone. They're 08:00 to 18:00 until the owner changes them.
- A tool's new draw applies to its coming bookings, and is refused if they'd no longer fit, or while the tool is in use.
- Taking a tool out of service cancels its coming bookings, and is refused while it's in use. Disabling a person cancels theirs.
- A person's log of their bench time goes back 90 days. Older days can still be opened in the book.
- No two tools have the same name, ignoring case and invisible characters. A tool is never deleted.
- The page asks before anything that cancels or ends a booking.
- If a longer rest joins past work into a run of over a day, that run may be shown without its far end.
