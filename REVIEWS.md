# Reviews

## 2027-01-07, at 1ed445a (after "Stop at a square")

One bug was found, in the order of the news. No lost data, panic or slow case was found.

### Bug: a player is told of a halt after the `go` that has already ended it
**Input.** In a new journey with seed 1, with ann and bo aboard, ann types `stop at 1 0` and `go slow`. Bo types `go slow` half a second before the tick on which the engine halts, so that his order takes effect while that tick is being saved.

**Right answer.** Everyone hears of the halt, and then of Bo's order. NOTES.md says of such a `go` that "the crew hears of it after the halt". Its rule 19, which is the ticket's "must hold", says that once the crew is told of a halt, the engine stays there until someone types `go`.

**What it did.** Bo hears this, and nothing more about the throttle:

    You set the throttle to slow.
    * The engine has halted at 1 0.

The engine then rolls on, and 3 s after his order `status` begins `Day 1. Engine at 2 0, speed 2, throttle slow.` He gets the same two lines when his order comes just before the halt and the engine does stay, so he can't tell whether he may load.

With the built program on a healthy disk, and Bo's order aimed to within 5 ms, this happened to Bo in 12 of 60 tries. In one of them it happened to Ann too, who heard `* bo sets the throttle to slow.` before the halt. So it's rare in play, and likelier the slower the disk.

To see it every time, take the test "an order to go moves the engine on from a halt only if the crew hears of it after the halt", with a slow disk and a delay of 1.5 s or 1.8 s, and read what bo hears in place of cy.

**Two halts that are set together are also heard out of order.** Ann typed `stop at 2 0` and Bo typed `stop at 3 0` at the same moment, and `status` showed the halt at 3 0. In 10 of 10 tries, Bo's last word of it was `* ann sets a halt at 2 0.`, after his own reply. In one, so was a third player's.

### For the owner to decide
These are as the notes or the README describe them, but could hurt a player. Each was seen.
- **A `go` that was typed well before a halt can end it.** The open question in NOTES.md is about half a second, but a busy player's `go` waits its turn. With the engine rolling toward a halt at 1 0, Ann typed `lay lsssussdrlssssds` and `go`. It halted 6 s later, and her `go` started it again 2 s after that. Should a `go` that was typed before the halt count?
- **One player can hold the engine for as long as they like.** Ann sent twelve `forage` lines at once. The engine hadn't moved 55 s after Bo's `go`, and no command of his can call a party back.
- **Anyone who can reach the port can throw a crate away for good.** A newcomer's first command, `drop 1`, did.
- **A player who is far behind with the news can miss a halt.** They're told only `* You missed some news.`

### What was tried, and was right
- On the built program: the README's walk-through, the north line with a halt at half and full, and the refusals of case 4. A halt that's too near, one whose rail is taken back and laid again as a curve, and one set before a forage.
- Odd lines: tabs, CR LF, signs, the largest numbers, emoji, bad UTF-8, and 400 and 401 bytes. The largest and smallest seeds.
- An HTTP client, a client that stops sending, one that stops reading, a leader who hangs up, and five clients that flood `look` and `map` while the engine runs to a halt.
- 25 kills during work, a second server on the same folder, a folder reached through a link, and the three older journeys. Each saved file was cut short, emptied and removed in turn, and the server either opened with everything or exited with 4.
- In tests that weren't committed: a disk that takes 3 to 90 s as the engine halts, 30 minutes of silence while news arrives, and a journey of 20,000 rails.

## 2027-01-08, at ef1b5b1 (a second look)

Two small bugs were found: a missing announcement, and a wrong sentence in README.md. No lost data, panic or slow case was found. The code hasn't changed since the last review, so its bug stands.

### Bug: a load that overlaps a drop leaves the village out of coal, and nobody is told
**Input.** The engine stands beside an outpost whose crate is waiting, with 4 coal, one crate aboard and room for another. Ann and bo are on the deck, and swap the crates: Bo types `drop 1`, and Ann types `load` a second later.

**Right answer.** After the load, everyone hears `* The coal has run out. The villagers can only crank the engine up to slow.` Once the drop is done, a pace costs 4 coal, which the village has. The load makes it 6. NOTES.md says that "everyone is told when a burn or a load brings that about", and TICKET.md settles that such a load is announced.

**What it did.** Both heard of the drop and then of the load, and nothing about coal. After `go full`, the engine stayed at speed 2. It was the same with 0.3 s and 1.8 s between the two commands. With 2.5 s between them, the same two things happened in the same order, and both players were told.

It takes at least eight villagers, and coal within one crate's cost of the limit, so it's rare. The journey had seed 17, and stood at 100 -20 on day 10. It was played that far by ordinary commands on a copy with no waits, and then opened by the program as it's committed.

### Bug: README.md says that an older release won't open a journey again, and it does
**Input.** Begin a journey with the release before halts (a9e8643), open it with this one, lay a rail, and then start the older one on it again.

**Right answer.** By "Running it", "an older release won't open it again afterward".

**What it did.** It opened and played on, and so did a release from before freight (cd56352). Each exited with 2 only when it would have lost something: a halt that's set, or for the second, a crate that had been loaded. Nothing was lost either way, so the sentence seems to be at fault, and not the program.

### For the owner to decide
These don't break the notes, but could hurt a player. Each was seen.
- **A `drop N` that waits its turn can throw away the wrong crate for good.** With a late crate as 1 and a fresh one as 2, Ann typed `forage` and `drop 1`, and Bo typed `drop 1` half a second later. Both meant the late one, and both crates were lost. Should the number count from when it's typed?
- **Coming and going isn't paced, as speech is.** One stranger boarded and quit 20,000 times in 1.4 s, which sent Ann 40,000 lines of news.
- **A player who reads at once can still miss news in a big crew.** When 100 players each said a 400-byte line together, 19 were told `* You missed some news.` With 200, it was 119.
- **Nobody is told when time starts again after a bad disk.** While it stood still, `status` showed `speed 2`, and `stop` was refused. The engine then rolled on without a word.
- **A lone player's commands go on after they hang up.** Ann sent `lay lsssussdrlssssds` and `go`, and closed her client after 1 s. Her name was refused when she came straight back, and all 16 rails were laid and the throttle was opened.
- **Connections that never board can fill the server.** After 199 had asked for a name that was taken, a newcomer got `There's no room aboard`, with one player aboard.

### What was tried, and was right
- Eight seeds, for 6,000 ticks and about 1,600 rails each, on a copy that was ticked by hand. A separate model checked each tick's news and its order, coal, food, settlers, halts and deliveries, and every seventh tick's `freight`, `look` and `map`, at up to 16 squares a mark.
- The data folder removed, and replaced by a copy, while in use. Writes that fail and then recover as the engine brakes for a halt. A folder that holds other files, and one journey inside another.
- Journeys made by three older builds, the first included, with stakes, `undo` and a halt after the upgrade.
- SIGTERM around the end of a forage, a process paused for 20 s, a line typed in parts over 70 s while news arrives, lines after `quit`, Unicode spaces and joiners in speech, and odd options.
