# Notes

## Rules that must always hold
1. A road that's no slower than usual isn't news, however slow that is.
2. A queue's delay is exactly the sum of its segments' whole seconds, and the vector code gives the same seconds as the plain version.
3. Missing data alone never creates a jam, says that one has eased or cleared, or reopens a road. Whatever the lost readings would have shown, the delay between an eased jam's places has fallen that far.
4. A reading that's trusted enough to end a jam counts in full towards one.
5. A reading from before the last bulletin that saw some trouble never ends that trouble.
6. No road is called back to normal or reopened where it's closed, or was at last report.
7. A closure that may still be there never expires without the reporter being told.
8. The script never runs over its word limit. That includes any sign-off, which is never cut short or reworded, and which nothing follows.
9. Closures come first, and nothing else is read out while a closure is left out, not even a sign-off.
10. No story takes the place of one that has a better claim and would have fitted there. Among closures that's the one that has waited longer, and among the rest it's a major story.
11. News that didn't fit isn't lost: it's still news next time.
12. Neither the cache nor the number of cores changes a bulletin.
13. Unless trouble goes all the way round, where a ring's rows start changes no story's places or minutes.

## Other rules that a user would notice

### Files
- A row that's 15 minutes old, or dated over a minute ahead, is a gap, even if it says `closed`. An empty readings file is all gaps, and readings for unknown segments are counted and ignored.
- A malformed row, or a segment that's listed twice, stops the command. If a segment is listed twice no later than a stretch comes back, that's the mistake that's named.
- Names are compared exactly, once any quotes are off. They can't be blank or hold control characters, and no cell can hold a line break.
- Cells that aren't used aren't checked: `vehicles` beside a blank speed or `closed`, and the usual speeds that weren't chosen.

### Jams
- Follow-ups go by the places that listeners heard: the last story's, and any earlier ones that the trouble hadn't been seen to leave by then. If it spreads or shrinks in a bulletin that has no room for it, it's those places that later reopen or clear. Trouble that ends unheard gets no all-clear.
- Jams that share a stretch with the same earlier jam are one story, with their delays added up.
- A jam whose delay falls keeps its last figure until it's heard to have eased, so till then it isn't worse again unless it passes that. If its last figure is zero and it's found again, it has "grown".
- It's the worst case that has to fall for a jam to ease. The figure in "eased to" is the delay that's found, which gaps and weak readings can make too low, as in any other story.

### Closures
- One closed segment closes its whole stretch, and neighboring closed stretches are one story.
- A closure is offered in every bulletin. If its rows go missing or stale, the road "was closed at last report", which still ranks as a closure. That goes for one that hasn't had room to be read yet, too.
- If a memory file has no time that a heard closure was read, that's when it was last seen.

### Rings
- A ring is the whole of an unbroken road. One that comes back to its first place and carries on, or that ends in a loop, isn't a ring. One that goes out and back under a single name is.
- A queue that goes all the way round counts the whole ring's delay only if it's under two minutes without that.
- It takes two segments in doubt to hide a queue across a jam's places, and not one that's on both sides.
- If heard and found jams only go all the way round together, the story still has the places that are found. Several are taken in the order of the rows where they start. What's remembered is cut at the first stretch in the file that they've been seen to leave, or else at the first row.

### The script
- Delays are read to the nearest minute. A word is anything between spaces.
- With no stories, the script says that no unusual delays have been reported, but only if over half of the segments have a closure or a reading with half of full trust. Otherwise it says that information is limited. If there's room for that line or for the sign-off, but not for both, the script is just the sign-off.
- If nothing fits, the script is empty. Stories that were left out are counted on standard error, and the exit code is still 0.
- A sign-off's control characters are those that names can't hold, which include Unicode's line and paragraph separators and its direction marks. One that isn't UTF-8 is refused in the same way. It's checked even with `--queues`.

### The memory
- The last bulletin that saw some trouble is the last one that found it and was remembered, even if it had no room for the story, or the clock was set back for it. When jams merge, each one's places go by its own last bulletin.
- In ending trouble, a reading's date is rounded down to the millisecond. So if a bulletin's time is finer than that, a reading from the same millisecond counts as before it.
- Trouble that was last seen over two hours after the bulletin's time expires too, and a closure is then noted in the same way. If that note can't be written, the next run writes it, and the script and the exit code are the same.
- A script is remembered after it's printed, so a failed save repeats news. A damaged memory file stops the command, and is left alone.
- `--queues` neither reads nor changes the memory, and doesn't list closures.

### The cache
- A roads file isn't cached until it has been unchanged for three seconds. `--dry-run` and `--queues` use a cache, but never make or remove one.
- A change to the roads file that leaves its identity, size and times alone isn't noticed, as may happen if a program keeps it mapped. Then roads.cache has to be deleted.
- The cache is made before the readings are read, so a run that then fails may still have made the state folder.
- A cache that's damaged or can't be saved is done without, and nothing is said. But if damage is found in a run during which the roads file has changed, the command stops with code 2.
