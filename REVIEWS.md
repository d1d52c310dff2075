# Reviews

## 2027-01-07, at 1ed445a (after "Stop at a square")

One bug was found, in the order of the news. No lost data, panic or slow case was found.

### Bug: a player is told of a halt after the `go` that has already ended it
**Input.** In a new journey with seed 1, with ann and bo aboard, ann types `stop at 1 0` and `go slow`. Bo types `go slow` half a second before the tick on which the engine halts, so that his order takes effect while that tick is being saved.

**Right answer.** Everyone hears of the halt, and then of Bo's order. NOTES.md says of such a `go` that "the crew hears of it after the halt". Its rule 19, which is the ticket's "must hold", says that once the crew is told of a halt, the engine stays there until someone types `go`.

**What it did.** Bo hears this, and nothing more about the throttle:

    You set the throttle to slow.
    * The engine has halted at 1 0.

The engine then rolls on, and 3 s after his order `status` begins `Day 1. Engine at 2 0, speed 2, throttle slow.` He gets the same two lines when his order comes just before the halt and the engine does stay, so he can't tell whether he may load.

With the built program on a healthy disk, and Bo's order aimed to within 5 ms, this happened to Bo in 12 of 60 tries. In one of them it happened to Ann too, who heard `* bo sets the throttle to slow.` before the halt. So it's rare in play, and likelier the slower the disk.

To see it every time, take the test "an order to go moves the engine on from a halt only if the crew hears of it after the halt", with a slow disk and a delay of 1.5 s or 1.8 s, and read what bo hears in place of cy.

**Two halts that are set together are also heard out of order.** Ann typed `stop at 2 0` and Bo typed `stop at 3 0` at the same moment, and `status` showed the halt at 3 0. In 10 of 10 tries, Bo's last word of it was `* ann sets a halt at 2 0.`, after his own reply. In one, so was a third player's.

### For the owner to decide
These are as the notes or the README describe them, but could hurt a player. Each was seen.
- **A `go` that was typed well before a halt can end it.** The open question in NOTES.md is about half a second, but a busy player's `go` waits its turn. With the engine rolling toward a halt at 1 0, Ann typed `lay lsssussdrlssssds` and `go`. It halted 6 s later, and her `go` started it again 2 s after that. Should a `go` that was typed before the halt count?
- **One player can hold the engine for as long as they like.** Ann sent twelve `forage` lines at once. The engine hadn't moved 55 s after Bo's `go`, and no command of his can call a party back.
- **Anyone who can reach the port can throw a crate away for good.** A newcomer's first command, `drop 1`, did.
- **A player who is far behind with the news can miss a halt.** They're told only `* You missed some news.`

### What was tried, and was right
- On the built program: the README's walk-through, the north line with a halt at half and full, and the refusals of case 4. A halt that's too near, one whose rail is taken back and laid again as a curve, and one set before a forage.
- Odd lines: tabs, CR LF, signs, the largest numbers, emoji, bad UTF-8, and 400 and 401 bytes. The largest and smallest seeds.
- An HTTP client, a client that stops sending, one that stops reading, a leader who hangs up, and five clients that flood `look` and `map` while the engine runs to a halt.
- 25 kills during work, a second server on the same folder, a folder reached through a link, and the three older journeys. Each saved file was cut short, emptied and removed in turn, and the server either opened with everything or exited with 4.
- In tests that weren't committed: a disk that takes 3 to 90 s as the engine halts, 30 minutes of silence while news arrives, and a journey of 20,000 rails.
