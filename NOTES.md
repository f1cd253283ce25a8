# Notes

## Rules that must always hold
1. A road that's no slower than usual isn't news, however slow that is.
2. A queue's delay is exactly the sum of its segments' whole seconds, and the vector code gives the same seconds as the plain version.
3. Missing data alone never creates a jam, says that one has eased or cleared, or reopens a road. Whatever the lost readings would have shown, the delay between an eased jam's places has fallen that far.
4. A reading that's trusted enough to end a jam counts in full towards one.
5. A reading from before the last bulletin that saw some trouble never ends that trouble.
6. No road is called back to normal or reopened where it's closed, or was at last report.
7. A closure that may still be there never expires without the reporter being told.
8. The script never runs over its word limit. That includes any sign-off, which is never cut short or reworded, and which nothing follows.
9. Closures come first, and nothing else is read out while a closure is left out, not even a sign-off.
10. No story takes the place of one that has a better claim and would have fitted there. Among closures that's the one that has waited longer, and among the rest it's a major story.
11. News that didn't fit isn't lost: it's still news next time.
12. Neither the cache nor the number of cores changes a bulletin.
13. Unless trouble goes all the way round, where a ring's rows start changes no story's places or minutes.

## Other rules that a user would notice

### Files
- A row that's dated over a minute ahead is a gap, even if it says `closed`. An empty readings file is all gaps, and readings for unknown segments are counted and ignored.
- A segment that's listed twice stops the command. If that's no later than a stretch comes back, it's the mistake that's named.
- Names are compared once any quotes are off. They can't be blank or hold control characters, and no cell can hold a line break.
- Cells that aren't used aren't checked: `vehicles` beside a blank speed or `closed`, and the usual speeds that weren't chosen.

### Jams
- Follow-ups go by the places that listeners heard: the last story's, and any earlier ones that the trouble hadn't been seen to leave by then. If it spreads or shrinks in a bulletin that has no room for it, it's those places that later reopen or clear. Trouble that ends unheard gets no all-clear.
- Jams that share a stretch with the same earlier jam are one story, with their delays added up. When earlier jams merge, so are their last figures.
- The last figure is the exact seconds of the last new, grown or eased story. So a jam whose delay falls hasn't grown again until it passes that, unless it was heard to ease.
- The worst case covers every segment between a jam's outermost places, heard or found now, and nothing beyond them. So a jam that has moved into an outage next door has eased where it was. The figure in "eased to" is the delay that's found, which gaps and weak readings can make too low, as in any other story.
- If a jam has eased and is no longer found, but isn't back to normal, the story is "Delays have eased on" its earlier places. Its last figure is then zero, so it has "grown" if it's found again, and it clears or expires as it would have.
- If a jam's places are at most 500 m apart, it isn't back to normal while there's a gap or a slow reading on each side that's near enough to make a queue across them. A `closed` row there is neither, unless it counts as a gap.
- A jam neither eases nor clears while an "is closed" or "was closed" story, heard or not, covers a stretch between its places. One that's no longer found stays remembered, as "Earlier delays may remain".

### Closures
- One closed segment closes its whole stretch, and neighboring closed stretches are one story.
- A closure is offered in every bulletin, even if it has never had room. "Was closed at last report" still ranks as a closure.
- Closures take turns whether or not they all fit. Those that have never been read out come first, and then those that were last read longest ago. In a tie, "is closed" comes before "was closed", and then the roads file's order decides.
- A story's turn goes by its stretch that would come first, so a closure that has spread counts as never read. So does one that closes again after it was announced as reopened, or forgotten. Only a script that's remembered uses up a turn.
- If a memory file has no time that a heard closure was read, that's when it was last seen.

### Rings
- A ring is the whole of an unbroken road. One that comes back to its first place and carries on, or that ends in a loop, isn't a ring. One that goes out and back under a single name is.
- Places are given in driving order, and wherever the roads file's order decides, trouble goes by the row where it starts.
- Only trouble that joins up all the way round is cut at the first row. Such a queue counts the whole ring's delay only if it's under two minutes without that, or else a gap could make a jam.
- It takes two segments in doubt to hide a queue across a jam's places, and not one that's on both sides.
- If heard and found jams only go all the way round together, the story still has the places that are found. Several are taken in the order of the rows where they start. What's remembered is cut at the first stretch in the file that they've been seen to leave, or else at the first row.

### The script
- Delays are read to the nearest minute. A word is anything between spaces.
- After closures, the order is new and grown jams, reopened roads, cleared and eased jams, continuing jams, and then those that can't be confirmed. Major stories go ahead of the others, in that same order. Within each kind, longer delays come first, going by the last figure for a jam that has eased or is no longer found. In a tie, the roads file's order decides.
- A story of new, grown, continuing or eased delays, or of a road back to normal, is major if its delay now or its last figure is at least `--major`, to the nearest minute. So an all-clear may no longer be major once its jam has been heard to ease.
- A major jam that continues gives its delay now, which doesn't change its last figure. But if that delay has fallen far enough to ease, and the jam can't be said to have eased, the story is plain "Delays continue".
- With no stories, the script says that no unusual delays have been reported, but only if over half of the segments have a closure or a reading with half of full trust. Otherwise it says that information is limited. If there's room for that line or for the sign-off, but not for both, the script is just the sign-off.
- If nothing fits, the script is empty. Stories that were left out are counted on standard error, and the exit code is still 0.
- A sign-off is printed as given, except that spaces at its ends go, and each run of spaces of any kind becomes one plain space. It ends a script with no stories too, and isn't remembered. If it's left out, the script is as it would be without one, and the reporter is told `no room for the sign-off`.
- A sign-off is refused, even with `--queues`, if it's blank, isn't UTF-8 or holds a control character. Those are the ones that names can't hold, which include tabs, line breaks, Unicode's line and paragraph separators and its direction marks.

### The memory
- The last bulletin that saw some trouble is the last one that found it and was remembered, even if it had no room for the story, or the clock was set back for it. When jams merge, each one's places go by its own last bulletin.
- In deciding whether trouble has eased or is over, wholly or in part, a reading from before that bulletin counts as a gap, so a feed that lags delays all-clears. The worst case goes by the last bulletin that saw any of the jam. A reading's date is rounded down to the millisecond for this, so if the bulletin's time is finer, a reading from the same millisecond counts as before it.
- Trouble that was last seen over two hours after the bulletin's time expires too. Trouble whose end segments have left the roads file, or are no longer on one unbroken road, is forgotten without a note.
- The note `dropped an unconfirmed closure` is for each story, heard or not, that would still have said "was closed". The notes are in the roads file's order and have its names, and a dry run writes them too. If one can't be written, the next run writes it, and the script and the exit code are the same.
- A script is remembered after it's printed, so a failed save repeats news. A damaged memory file stops the command, and is left alone.
- `--queues` neither reads nor changes the memory, and doesn't list closures.

### The cache
- A roads file isn't cached until it has been unchanged for three seconds. `--dry-run` and `--queues` use a cache, but never make or remove one.
- A change to the roads file is noticed by its identity, size, modification time and change time. One that leaves those alone is missed, as may happen if a program keeps it mapped. Then roads.cache has to be deleted.
- The cache is made before the readings are read, so a run that then fails may still have made the state folder.
- A cache that's damaged or can't be saved is done without, and nothing is said. But if damage is found in a run during which the roads file has changed, the command stops with code 2.
