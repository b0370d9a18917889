# Notes

## Open questions
None.

## Rules that always hold
The air and the compressor:
1. The tools booked at any moment never draw more air than the supply, even when two people book together.
2. A pause shorter than the rest doesn't end a run, even across midnight. A pause of exactly the rest does.
3. No run is longer than the limit. A run lasts from its first start to its last end, so a short pause counts toward its length.
4. A tool is never booked twice at once, and nobody is booked on two tools at once.
5. A booking that isn't over is for a tool that's in service, and counts the air that the tool draws.
6. The past isn't rewritten. Time that has been worked stays in the book, and counts toward its run.

Who may do what:

7. A visitor sees nothing but the sign-in form.
8. A preparator sees the whole book. They book only for themselves, and change only their own bookings.
9. A foreman can also cancel or end anyone's booking, and invite or disable preparators. Nobody can take over another's booking, move it or make it longer. Only foremen and owners see email addresses.
10. Only an owner sets the compressor's figures, the opening hours and the tools, or gives out roles.
11. Someone whose booking is cancelled or ended by another person is told which, and by whom. Only they can see or dismiss that notice.
12. An invitation with a known sender can be accepted only while that sender could still send it.
13. No renaming or invitation makes two people's names equal.

Jobs:

14. A sitting is an ordinary booking, so all of the above holds for it. It stays in its job however it's changed.
15. Booking a job, or the rest of one, saves every sitting shown or none, and never takes the job past the time that it needs.
16. Every proposal can be booked whole in the book that it was made from.
17. Only a job's own person books for it, and not once it has ended. They, a foreman or an owner can end it.

Switching tools:

18. A switch is saved whole or not at all. Nobody loses the old tool without getting the new one.
19. A switch never changes when its person starts or stops, or the total time of their job.

Bench time:

20. A search for a specimen's whole name totals all of its time in the log, and no other specimen's.

## Other rules
- People join only by invitation. An open one's sender is whoever last sent it, or last changed the invited person's role.
- Disabling someone withdraws all of their open invitations. Demoting them withdraws those that their new role couldn't send: a foreman keeps those for preparators, and a preparator keeps none. Enabling or promoting them brings none back, and people who have accepted stay as they are.
- People's names are compared as tools' are. Someone who is only invited, or is disabled, still holds theirs. Anyone may respell their own, and an invitation may be sent again under its own name.
- Air is in whole litres a minute. The longest run is from 5 minutes to a day, and the rest from 1 minute to a day.
- Bookings start and end on five-minute marks, within one day's opening hours, up to 90 days ahead. One may start at the mark that has just gone by.
- A booking that has begun can't be cancelled or moved. It can be made longer or shorter, or finished or switched to another tool at the next mark.
- An opening can be booked whole, but taking one may close another. Openings begin at the next mark.
- New opening hours leave existing bookings alone. They're 08:00 to 18:00 until the owner changes them.
- Tighter figures are refused while a booking relies on the old ones, and the refusal names one that's in the way. What's already over is never judged again.
- A day is drawn against its last figures. If those differ from the first that it had, it says so above the timeline, and gives the first.
- A tool's new draw applies to its coming bookings, and is refused if they'd no longer fit, or while the tool is in use.
- Taking a tool out of service cancels its coming bookings, and is refused while it's in use. Disabling a person cancels theirs.
- A person's log of their bench time goes back 90 days. Older days can still be opened in the book.
- A search of that log for a specimen's whole name lists just that specimen. Any other lists the rows whose day, time, specimen or tool shows it in one piece. Both ignore case, accents and spaces at either end, and count a doubled space as one, since that's how a row shows it. The tool filter then narrows the list, and the total is that of all the rows found, on every page.
- No two tools have the same name, ignoring case and invisible characters. A tool is never deleted.
- The page asks before anything that cancels or ends a booking.
- It also asks before disabling or demoting someone withdraws an invitation, and names the people invited. One that's sent while the question is open goes too, so that nobody can hold off their own removal by sending more.
- The form says when a single booking, new or moved, would begin at once and so couldn't be cancelled.
- In the forms that book, change or switch, a refusal goes as soon as any choice is changed. A warning that a save may have gone through stays, and so does a question about a change made elsewhere.
- From 320 pixels up, every form shows its chosen days and times whole, with no scrolling sideways.
- The timeline shows a word whole or not at all. A narrow bar keeps a name's first words. A booking's details show on hover or focus.
- A name reads the same on the timeline as in "Runs and bookings": Arabic words go from right to left, within a line that goes from left to right. Times and amounts beside an Arabic name, whether a person's, a tool's or a specimen's, are drawn as they are beside any other.
- Only the three notices whose bookings start first show until the rest are asked for. "Dismiss all" dismisses just those that the page had counted, so one that has come or been rewritten since stays.

Switching tools:
- Only its own person switches a booking, while it's under way and doesn't end at the next mark. It then ends at the next mark after the switch is saved, and a second booking has the rest of its time, with the new tool and the same specimen and job. Nobody gets a notice.
- The new tool has to be another one that's in service, and has to be free and have air for all of that time. Otherwise the switch is refused, with the reason that a new booking would get.
- A sitting can't be switched once its job has ended. Its person can still finish early and book the other tool.
- A switch books no more time. So it's allowed outside new opening hours, and in a job that's over its time.
- If the booking's tool or times have changed since the page showed them, that's the reason given, even if it's also about to end.
- The second booking is an ordinary one. Until it begins it's cancelled like any other, as when its job is ended or its tool is taken out of service, and the first doesn't get its time back.

Jobs:
- A job has a specimen, and needs from 5 minutes to 200 hours. Its choices are a tool, a first day from today to 90 days ahead, weekdays, a daily From and Until, and the shortest sitting worth starting. They begin as the day that's open in the book, Monday to Saturday, the opening hours and 30 minutes. Times go in five-minute steps.
- A proposal takes the earliest mark after the present minute at which the person could book the shortest sitting, or all that's still needed if that's less. It makes that as long as fits, up to what's still needed, and repeats with it counted as booked. So a last, short sitting may come before the others. If only a part of the job fits in the 90 days, that part can be booked.
- The sittings that are shown stay as they are until a choice is changed or "Book it" is refused. It's refused, with a fresh proposal, only if one of them can no longer be booked, or the job's missing time has changed. So one whose mark has just gone by is still booked, and begins at once.
- Nothing is rebooked by itself. A job whose sittings total less than it needs is short, and "Book the rest" plans the missing time with its last choices, from today. One that's lengthened by hand can be over.
- A sitting that's under way counts as worked up to the present minute, and as booked from there.
- A job is in its person's list until it's ended, or it's not short and all its sittings are over.
- Ending a job cancels its sittings that haven't begun, after a question that gives their number. It's refused if there are more by the time that's answered. Staff can end another's job only while it has a coming sitting, so its person always gets a notice. A sitting that's under way can still be made longer afterward.

Limits:
- The app is in English only.
- The book keeps the workshop's wall clock (Africa/Casablanca), whatever a device says, by the zone data that it was built with. When Morocco changes its clocks, bookings keep their wall times, and a run across that night is miscounted by an hour.
- The book follows a server's clock that's set back by over a minute. Work that was over then counts as coming again and can be cancelled, so rules 1, 3, 5 and 6 can be broken until that time has passed. Meanwhile these are refused, with a message to check the server's clock:
  - a Finish or a switch that would shorten a booking, if its tool has another draw or is out of service, or the time that it keeps doesn't fit the figures;
  - a change to a booking that has begun, if its tool has another draw;
  - any change to the tools that leaves a booking that isn't over at odds with its own tool.
- There's no allowance for each person, so one preparator could use up every run for 90 days. Staff can cancel those bookings.
- A job is booked in one change, which the server stops after 10 seconds, saving nothing. The largest, 2,400 sittings of five minutes, takes 0.2 seconds in an empty book, and about 9 in one that has 720 bookings a day.
- If a longer rest joins past work into a run of over a day, that run may be shown without its far end.
