# Notes

## Open questions about the spec
- **Should a queue that goes all the way round a ring always count the whole ring?** The ticket cuts it at the first row, which leaves out any mild delay between its last slow segment and its first. A gap elsewhere on the ring would bring that delay in, and could make a jam, against rule 3. So today that road counts just when the queue is under two minutes without it. Counting it always would be simpler, and would keep a gap from ever adding those seconds.

## Rules that must always hold
1. A road that's no slower than usual isn't news, however slow that is.
2. A queue's delay is exactly the sum of its segments' whole seconds, and the vector code gives the same seconds as the plain version.
3. Missing data alone never creates a jam.
4. Missing data alone never announces that a jam has cleared, or that a road has reopened.
5. The script never runs over its word limit, which includes any sign-off.
6. Closures come first, and nothing else is read out while a closure is left out, not even a sign-off.
7. News that didn't fit isn't lost: it's still news next time.
8. Neither the cache nor the number of cores changes a bulletin.
9. A reading from before the last bulletin that saw some trouble never ends that trouble.
10. No closure is read again while another that has waited longer would have fitted in its place.
11. A closure that may still be there never expires without the reporter being told.
12. Missing data alone never says that a jam has eased. Whatever the lost readings would have shown, the delay between its places has fallen that far.
13. Closures aside, no lesser story is read while a major one that would have fitted in its place is left out.
14. A sign-off is never cut short or reworded, and nothing follows it.
15. A reading that's trusted enough to end a jam counts in full towards one.
16. No road is called back to normal or reopened where it's closed, or was at last report.
17. Unless trouble goes all the way round, where a ring's rows start changes no story's places or minutes.

## Other rules that a user would notice
- Trouble that was last seen over two hours after the bulletin's time expires too, and a closure is then noted in the same way. Trouble whose end segments have left the roads file, or are no longer on one unbroken road, is forgotten without a word, even if it's a closure.
- If the note on an expired closure can't be written, the next run writes it. The script and the exit code are the same.
- A closure is offered in every bulletin. If its rows go missing or stale, the road "was closed at last report", which still ranks as a closure. That goes for one that hasn't had room to be read yet, too.
- A closure keeps its turn until listeners hear that it has reopened, or it's forgotten. If a memory file has no time that a heard closure was read, that's when it was last seen.
- A ring is the whole of an unbroken road. One that comes back to its first place and carries on, or that ends in a loop, isn't a ring. One that goes out and back under a single name is.
- On a ring, it takes two segments in doubt to hide a queue across a jam's places, and not one that's on both sides.
- If heard and found jams only go all the way round a ring together, the story still has the places that are found. Several are taken in the order of the rows where they start. What's remembered is cut at the first stretch in the file that they've been seen to leave, or else at the first row.
- One closed segment closes its whole stretch, and neighboring closed stretches are one story.
- A row that's 15 minutes old, or dated over a minute ahead, is a gap, even if it says `closed`.
- In ending trouble, a reading's date is rounded down to the millisecond. So if a bulletin's time is finer than that, a reading from the same millisecond counts as before it.
- The last bulletin that saw some trouble is the last one that was remembered, even if the clock was set back for it. When jams merge, each one's places go by its own last bulletin.
- Follow-ups go by the places that listeners heard. If trouble spreads or shrinks in a bulletin that has no room for it, it's those places that later reopen or clear. Trouble that ends unheard gets no all-clear.
- Jams that share a stretch with the same earlier jam are one story, with their delays added up.
- A jam whose delay falls keeps its last figure until it's heard to have eased, so till then it isn't worse again unless it passes that. If its last figure is zero and it's found again, it has "grown".
- A jam's heard places are those that are remembered: its last story's, and any earlier ones that it hadn't been seen to leave by then.
- A bulletin that finds a jam has seen it, even if it has no room to say that it has eased. The next one then needs readings from that time on to say so.
- It's the worst case that has to fall for a jam to ease. The figure in "eased to" is the delay that's found, which gaps and weak readings can make too low, as in any other story.
- A road that has reopened is never major, so it follows the major stories.
- With no stories, the script says that no unusual delays have been reported, but only if over half of the segments have a closure or a reading with half of full trust. Otherwise it says that information is limited.
- If nothing fits, the script is empty. Stories that were left out are counted on standard error, and the exit code is still 0.
- If there's room for the sign-off or for the line that says there are no stories, but not for both, the script is just the sign-off.
- A sign-off's control characters are those that names can't hold, which include Unicode's line and paragraph separators and its direction marks. One that isn't UTF-8 is refused in the same way. It's checked even with `--queues`.
- Delays are read to the nearest minute. A word is anything between spaces.
- A malformed row, or a segment that's listed twice, stops the command. If a segment is listed twice no later than a stretch comes back, that's the mistake that's named. Names are compared exactly, once any quotes are off. Cells that aren't used aren't checked: `vehicles` beside a blank speed or `closed`, and the usual speeds that weren't chosen. Readings for unknown segments are counted and ignored, and an empty readings file is all gaps.
- Names can't be blank or hold control characters, and no cell can hold a line break.
- A script is remembered after it's printed, so a failed save repeats news. A damaged memory file stops the command, and is left alone.
- `--queues` neither reads nor changes the memory, and doesn't list closures.
- A change to the roads file that leaves its identity, size and times alone isn't noticed, as may happen if a program keeps it mapped. Then roads.cache has to be deleted.
- A roads file isn't cached until it has been unchanged for three seconds. `--dry-run` and `--queues` use a cache, but never make or remove one.
- The cache is made before the readings are read, so a run that then fails may still have made the state folder.
- A cache that's damaged or can't be saved is done without, and nothing is said. But if damage is found in a run during which the roads file has changed, the command stops with code 2.
