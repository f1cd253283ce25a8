# Notes

## Open questions about the spec
SPEC.md is a brief. These are the choices that its owner is likeliest to want changed.

- **What do the files look like?** It names no format. There are two CSV files, one of roads and one of readings, so that a reading can go missing without its piece of road going too.
- **Do usual speeds have vehicle counts?** Only current readings have them here. A usual speed is taken as given.
- **How slow is a jam, and how thin or stale is too much?** It gives no numbers. Ours are guesses that haven't been tried on a real feed.
- **Should a jam that hasn't changed be read again?** It lists new, worsening and cleared jams. An unchanged one is mentioned last, if there's room, since silence would sound like an all-clear.

## Rules that must always hold
1. A road that's no slower than usual isn't news, however slow that is.
2. A queue's delay is exactly the sum of its segments' whole seconds, and the vector code gives the same seconds as the plain version.
3. Missing data alone never creates a jam.
4. Missing data alone never announces that a jam has cleared, or that a road has reopened.
5. The script never runs over its word limit.
6. Closures come first, and nothing else is read out while a closure is left out.
7. News that didn't fit isn't lost: it's still news next time.
