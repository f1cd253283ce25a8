# Reviews

Bugs 1 to 3 below have been fixed, and so have the second look's first two cases for the owner.

## 2027-01-09, at 1a86437
Two bugs were seen. Neither is in the sign-off.

Unless a case says otherwise, it uses example/roads.csv, `--usual rush_hour` and a fresh `--state`, on 2027-01-08. Each segment that isn't named has a fresh row at its usual speed, from 20 vehicles.

### Bugs

**1. A closed road is called "back to normal", on readings from before it closed.** Run three bulletins:

| `--now` | The rows' time | Castle Street's rows |
|-|-|-|
| 07:40 | 07:39 | 401 and 402 at 3 km/h |
| 08:00 | 07:59 | 401 `closed` |
| 08:02 | 07:55, as the feed has fallen back to an older file | both at their usual 25 km/h |

The first two rightly report the jam and then the closure. The third exits with 0, has no note, forgets the jam, and prints:

    Castle Street was closed between the market and the river at last report.
    Castle Street is back to normal between the market and the river.

It shouldn't have the second line. "Earlier delays may remain" would do. The newest thing known of the road is that it's closed, and listeners are told that it's normal, on readings that are older than that. It's the harm of the ticket in e1429d1 ("sends drivers into both") and of NOTES.md's rule 9, and README.md already bars the milder "eased" on a road that "was closed". A feed that only lags gives the same two lines: date the rows 07:33, 07:53 and 07:58, and run at 07:40, 08:00 and 08:05. test/plain.py gives the same wrong answer.

**2. A jam on a ring road is missed or cut in two, where the ring's rows start and end.** Complete the example's ring by adding this row after 306:

    307,the Ring Road clockwise,Station Road,Mill Lane,400,50,60

Give 307 and 301 a speed of 10 km/h. They meet at Mill Lane, and README.md joins slow segments that are "at most 500 m apart on an unbroken road". So the right answer is one jam of 230 seconds:

    New delays of 4 minutes on the Ring Road clockwise between Station Road and the hospital.

The program prints "No unusual delays have been reported.", and `--queues` lists nothing. At 3 km/h it reads two 8-minute jams in place of one of 15. It gives the right answers if the same row is put before 301, but a ring's rows have to start somewhere, and no page warns of this.

### For the owner to decide
Each of these was seen, and could hurt a user, but is documented or could be meant.
- **A replay can reopen a closed road.** 401 is `closed` at 08:00. Someone replays 07:50, when it was closed too, into the same `--state`. At 08:02, open readings from 07:55 then give "Castle Street has reopened", although they're older than the 08:00 bulletin. NOTES.md allows this ("even if the clock was set back").
- **A roads file that's cut short loses a closure for good.** 401 is `closed` at 08:00, and then has no row. One run at 08:10 sees only the first 21 lines of the roads file, as it might while that's being copied. It says "No unusual delays have been reported.", and so does the next run with the whole file. No note mentions the closure. The owner settled that an edit needs no note, but this isn't a meant edit. A file that's cut inside its last number is accepted too, with a wrong usual speed.
- **A sign-off can be the whole script.** With `--words 20 --major 10` and an eight-word sign-off, a new 35-minute jam is left out, and only the sign-off is read. The reporter is told "no room for 1 story". With no readings, `--words 10` and a six-word sign-off, "Traffic information is limited just now." goes too. This is NOTES.md's second open question.
- **"Was closed at last report" can follow a report that it's open.** 401 is `closed` at 08:00. At 08:20 it shows normal traffic, but a new jam leaves no room for "has reopened". At 08:40 its row is missing, and the script leads with "was closed ... at last report".
- **A stray space in a name breaks a road, without a word.** Write `Birch Cross ` as the `from` of 204 to 207, and give 203 and 204 a speed of 14 km/h. A 3-minute jam becomes "No unusual delays have been reported."
- **A linked input inside the state folder is refused.** With `--state .`, and latest.csv as a symbolic link to ../data/0820.csv, the run exits with 2 and advice about package.stet. The same link works if the state folder is elsewhere.

### What else was tried, and held
- 4,000 random mornings of 14 bulletins on small roads, across midnight, with gaps, lag, closures, tight slots, `--major` and sign-offs. Every script with stories matched test/plain.py. Bug 1 came up three times.
- 2,500 random pairs of files of up to 150,000 segments, with odd ids, zones, fractions of a second, quotes, CR LF, byte-order marks, repeats and damaged rows. The readers that use all cores agreed with those that read a pipe, and nothing panicked.
- Two million segments as one stretch, as one road and as two million roads, all jammed, eased, closed, lost and expired. The slowest bulletin took 4.4 s, and printed three million lines.
- Sign-offs with odd spaces, emoji, control characters and dashes, and word limits on each side of a fit. One that's only a zero-width space is accepted, and prints a line that looks blank.
- Readings and memory files cut short, 200 damaged caches, a roads file rewritten during a run with its size and time kept, linked files and folders, twelve runs at once, a full or closed standard output, and the program piped into itself.

## 2027-01-09, a second look, at 492b9a6
One new bug was seen. The code is the same as above, so those two stand. The cases are set up as above, and a row is dated at its bulletin's time unless the case says otherwise.

### Bugs

**3. If a stretch's rows aren't next to each other, it's called closed and reopened at once, and its jams are missed.** This roads file is sorted by id, and each direction is a road of its own, in driving order:

    segment,road,from,to,metres,rush_hour,midday
    1,the M7 eastbound,Ashby,Birch Cross,500,95,105
    2,the M7 westbound,Birch Cross,Ashby,500,95,105
    3,the M7 eastbound,Ashby,Birch Cross,500,95,105
    4,the M7 westbound,Birch Cross,Ashby,500,95,105
    5,the M7 eastbound,Ashby,Birch Cross,500,95,105
    6,the M7 westbound,Birch Cross,Ashby,500,95,105

Only 1 is `closed` at 08:00, and only 3 at 08:20. The second run exits with 0, has no note, and prints:

    The M7 eastbound is closed between Ashby and Birch Cross.
    The M7 eastbound has reopened between Ashby and Birch Cross.

It should print just the first line. README.md says that "the segments between the same two places are a stretch", and NOTES.md that "one closed segment closes its whole stretch".

With a fresh state, give 1, 3 and 5 a speed of 15 km/h. That's one jam of 303 seconds, but the script is "No unusual delays have been reported." At 5 km/h, the same 6-minute story is read three times, in place of one of 17 minutes.

With the eastbound rows put together, the closure and the 303 seconds come out right. If "in driving order" is meant to rule this file out, it should be refused with code 1, since no page says that a road's rows must be together. One row is enough to do it: add `211,the M7 eastbound,Ashby,Birch Cross,500,95,105` at the end of the example's roads, and close 211 and then 203, for the same two lines.

### For the owner to decide
Each of these was seen, and could hurt a user, but is documented or could be meant. The worst come first.
- **A standstill can be "No unusual delays", with no note.** 201 to 203 at 0 km/h are a 29-minute jam. If the rows are six minutes old, it's read as 6 minutes, and if they have four vehicles each, as 3. With three vehicles each, or if all the rows are nine minutes old, the script is "No unusual delays have been reported." Those readings aren't counted as "little or no data", and are trusted enough to end a jam. It follows from README.md's rule for trust.
- **"Eased to" can give a tenth of the delay.** 201 to 210 at 5 km/h are read as 55 minutes. At 08:20 they're at 7 km/h, which is 38 minutes, but from three vehicles each. The script says "Delays have eased to 4 minutes", with no note. At 08:40 the same speeds from 20 vehicles give "Delays have grown to 38 minutes". Rows that are eight minutes old do much the same. NOTES.md warns only that gaps can make this figure too low, and here there are none.
- **The memory follows ids, even on to another road.** 401 is `closed` at 08:00. A run at 08:05 has the same `--state`, and a roads file in which 401 and 402 are Quay Road, as after renumbering or for another town. It says "Quay Road has reopened", and Castle Street's closure is lost. A small edit does it too: while 206 is closed, move 204 into the stretch before it. The M7 then "has reopened between Ashby and Birch Cross", where it was never closed, or "was closed" there if 201 has no row.
- **A jam that had no room is lost if its sensors then fail.** With `--words 20`, a closure crowds out a new 29-minute jam on 201 to 203. Their rows then stop, and once the closure is over, the script is "No unusual delays have been reported." An unread closure is kept, but an unread jam "leaves no trace", despite NOTES.md's rule 7.
- **A reopening that had no room can expire unsaid.** 401 is `closed` at 08:00. At 09:00 it's open, but a jam fills `--words 20`. At 10:01 there's room, but no story and no note, so the last that listeners heard is that it's closed.
- **An older file brings back trouble that has ended.** 401 is `closed` at 07:50, and "has reopened" at 08:00. At 08:02 the feed falls back to the 07:50 rows, and it "is closed" again. README.md allows this.
- **One bad row costs the whole bulletin,** closures included. That goes for a dead sensor's `401,,,`, and for `Closed` with a capital. The run exits with 1 and names the line.

### What else was tried, and held
- Known answers on 2.2, 4.3 and 9 million segments, with 19-digit and evenly spaced ids, and readings in order, reversed, shuffled and piped. Every jam's ends and seconds were exact, and the slowest run took 4.5 s.
- 3,000 random mornings of 16 bulletins in which the roads file was edited, `--usual` changed and the clock jumped both ways. They were checked for harm, and not against test/plain.py: a panic, too many words, a missed closure, or two lines that disagree about a stretch. Only bug 1 came up, 15 times.
- 26 forms of time, with the years 0 to 9999, through both kinds of reader. Lone quotes and CRs, odd names, and memory files that were edited by hand.
- 300 runs that were sent a signal at a random moment, as they made the cache and the memory. The next run always had all the news.
- Both inputs replaced by renaming, all through 300 runs. A readings file that was rewritten in place gave the right story or was refused.
- A limit on file size, a closed standard error or input, roads from a pipe, and state folders that were links, files or oddly named.
