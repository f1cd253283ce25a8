# Reviews

## 2027-01-09, at 1a86437
Two bugs were seen. Neither is in the sign-off.

Unless a case says otherwise, it uses example/roads.csv, `--usual rush_hour` and a fresh `--state`, on 2027-01-08. Each segment that isn't named has a fresh row at its usual speed, from 20 vehicles.

### Bugs

**1. A closed road is called "back to normal", on readings from before it closed.** Run three bulletins:

| `--now` | The rows' time | Castle Street's rows |
|-|-|-|
| 07:40 | 07:39 | 401 and 402 at 3 km/h |
| 08:00 | 07:59 | 401 `closed` |
| 08:02 | 07:55, as the feed has fallen back to an older file | both at their usual 25 km/h |

The first two rightly report the jam and then the closure. The third exits with 0, has no note, forgets the jam, and prints:

    Castle Street was closed between the market and the river at last report.
    Castle Street is back to normal between the market and the river.

It shouldn't have the second line. "Earlier delays may remain" would do. The newest thing known of the road is that it's closed, and listeners are told that it's normal, on readings that are older than that. It's the harm of the ticket in e1429d1 ("sends drivers into both") and of NOTES.md's rule 9, and README.md already bars the milder "eased" on a road that "was closed". A feed that only lags gives the same two lines: date the rows 07:33, 07:53 and 07:58, and run at 07:40, 08:00 and 08:05. test/plain.py gives the same wrong answer.

**2. A jam on a ring road is missed or cut in two, where the ring's rows start and end.** Complete the example's ring by adding this row after 306:

    307,the Ring Road clockwise,Station Road,Mill Lane,400,50,60

Give 307 and 301 a speed of 10 km/h. They meet at Mill Lane, and README.md joins slow segments that are "at most 500 m apart on an unbroken road". So the right answer is one jam of 230 seconds:

    New delays of 4 minutes on the Ring Road clockwise between Station Road and the hospital.

The program prints "No unusual delays have been reported.", and `--queues` lists nothing. At 3 km/h it reads two 8-minute jams in place of one of 15. It gives the right answers if the same row is put before 301, but a ring's rows have to start somewhere, and no page warns of this.

### For the owner to decide
Each of these was seen, and could hurt a user, but is documented or could be meant.
- **A replay can reopen a closed road.** 401 is `closed` at 08:00. Someone replays 07:50, when it was closed too, into the same `--state`. At 08:02, open readings from 07:55 then give "Castle Street has reopened", although they're older than the 08:00 bulletin. NOTES.md allows this ("even if the clock was set back").
- **A roads file that's cut short loses a closure for good.** 401 is `closed` at 08:00, and then has no row. One run at 08:10 sees only the first 21 lines of the roads file, as it might while that's being copied. It says "No unusual delays have been reported.", and so does the next run with the whole file. No note mentions the closure. The owner settled that an edit needs no note, but this isn't a meant edit. A file that's cut inside its last number is accepted too, with a wrong usual speed.
- **A sign-off can be the whole script.** With `--words 20 --major 10` and an eight-word sign-off, a new 35-minute jam is left out, and only the sign-off is read. The reporter is told "no room for 1 story". With no readings, `--words 10` and a six-word sign-off, "Traffic information is limited just now." goes too. This is NOTES.md's second open question.
- **"Was closed at last report" can follow a report that it's open.** 401 is `closed` at 08:00. At 08:20 it shows normal traffic, but a new jam leaves no room for "has reopened". At 08:40 its row is missing, and the script leads with "was closed ... at last report".
- **A stray space in a name breaks a road, without a word.** Write `Birch Cross ` as the `from` of 204 to 207, and give 203 and 204 a speed of 14 km/h. A 3-minute jam becomes "No unusual delays have been reported."
- **A linked input inside the state folder is refused.** With `--state .`, and latest.csv as a symbolic link to ../data/0820.csv, the run exits with 2 and advice about package.stet. The same link works if the state folder is elsewhere.

### What else was tried, and held
- 4,000 random mornings of 14 bulletins on small roads, across midnight, with gaps, lag, closures, tight slots, `--major` and sign-offs. Every script with stories matched test/plain.py. Bug 1 came up three times.
- 2,500 random pairs of files of up to 150,000 segments, with odd ids, zones, fractions of a second, quotes, CR LF, byte-order marks, repeats and damaged rows. The readers that use all cores agreed with those that read a pipe, and nothing panicked.
- Two million segments as one stretch, as one road and as two million roads, all jammed, eased, closed, lost and expired. The slowest bulletin took 4.4 s, and printed three million lines.
- Sign-offs with odd spaces, emoji, control characters and dashes, and word limits on each side of a fit. One that's only a zero-width space is accepted, and prints a line that looks blank.
- Readings and memory files cut short, 200 damaged caches, a roads file rewritten during a run with its size and time kept, linked files and folders, twelve runs at once, a full or closed standard output, and the program piped into itself.
