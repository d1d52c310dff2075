# The Last Forty Rails

This is a game that a crew plays together over TCP, with any line-by-line client. You drive a village on wheels across endless country, and you own only forty rails. So you lift the track from behind, pass it along the deck, and lay it again before the wheels arrive.

The goal is to carry crates from outpost to outpost, in good time, until the village has earned enough renown to be legendary. The crew can't lose. Bad planning costs time, supplies and villagers, but the journey can always go on.

```
 10 -1 -1 -1 -1 -1 (^)-1 -1 -1      [>] engine, [#] village
  9 ^^^-1 -1 -1 -1  * -1 -1 ^^^     === track, * stake, (^) next piece
  8 -1 -1 [>]=======+ -1 -1 ^^^     {O} outpost, : old trail
  7 -1 -1 [#]-1 -1 -1 -1 -1 ^^^     ~~~ lake, ^^^ crag
  6  .  . [#] . -1 -1 -1 -1 ^^^     . level ground, -1 a level lower
  5  .  .  :  . -1 -1 -1 ~~~~~~
```

## Starting a server
Build the server and start it from the project's folder:

    stet build
    tmp/main --listen 127.0.0.1:4040 --seed 1

`--seed` chooses the country for a new journey, which is otherwise random. The journey is saved in the folder `data`, or the one that `--data` names, and carries on from there at the next start. Anyone who can reach the port may play, with no password or encryption, so listen only where you trust everyone.

## Delivering your first crate
This example needs a new journey with seed 1. Connect from another terminal, as with `nc 127.0.0.1 4040` or telnet, and type a name. Then type these lines, which plan a route, lay rails along it and open the throttle. You needn't wait for the replies.

    stake lsssussd
    lay
    go

In about half a minute the engine reaches an outpost called Mallow Cross. Wait until you hear this:

    * The engine stands at the end of the track.

Now close the throttle, bring the rails forward, lay a line to the east, take the outpost's crate and set off:

    stop
    lift
    pass
    lay rssdslsrsrslsudlrsrlssssssssssus
    load
    go

About a minute and a half later, the crate arrives:

    * Badger Landing takes its crate from Mallow Cross, on time: 27 renown.

From there, `lift` and `pass` the rails again, `load` the next crate, and `survey` to find your own way.

## Playing
`help` lists the commands.

| Command | What it does |
|-|-|
| `lift [N]`, `pass [N]` | Lift the rails that the engine has left behind, and pass them to the bow |
| `survey` | Chart the land ahead, price the next piece, and list nearby outposts, which way their crates go, and the crates aboard |
| `stake ROUTE`, `unstake [N]` | Plan the route, and see which rails will be in reach at its end |
| `lay [ROUTE]`, `undo` | Lay rails along the stakes or a route, or take the last one back to its place at the bow |
| `lay SHAPE at X Y HEADING HEIGHT` | Lay one piece, if the railhead is exactly there |
| `go [slow\|half\|full]`, `stop` | Set the throttle. The engine brakes by itself for the end of the track |
| `stop at X Y` | Set a halt on a square of the route ahead, laid or staked. The engine stands there until the next `go` |
| `forage` | Lead the villagers out for timber, if the engine is standing. One party goes at a time, and the engine waits for it |
| `load`, `drop N` | Take the crate of the outpost that the engine stands beside, or throw one away for good |
| `freight` | See the village's renown, and where each crate aboard is bound and by when |
| `look [X Y]`, `map` | See the land close up, where `{!}` is a crate's destination, or the whole journey |
| `status`, `village`, `crew`, `say WORDS`, `quit` | See how things stand, talk, or leave |

A route is made of `straight`, `left`, `right`, `up` and `down`, or their initials run together. A line that begins with `* ` is news, and one that begins with `No: ` is a refusal.

- **Rails come round in order.** There are 24 straights `=`, 10 curves `(` and 6 ramps `/`, and only the first four at the bow are in reach. Use three curves in a row today, and they'll come back in a row tomorrow.
- **Work takes time,** and so does walking between the stern, the deck and the bow. One player can manage in fits and starts. A crew that keeps to its posts can keep the engine rolling.
- **A halt** lets you stop for a crate and get on with laying. In a new journey with seed 1, try `lay lsssussdrlssssds`, `stop at 6 7` and `go`. The engine brakes as late as it can, and once it stands there the throttle is at stop and the halt is cleared. There's one halt at most, which `status` shows. A new one replaces it and plain `stop` clears it, but `go` and changing the route don't. One that the engine is too fast for is refused.
- **Timber** pays for track that isn't on level meadow. **Coal** is burned only to gain speed, so braking wastes it. **Food** is eaten every day, which is a minute.
- **Outposts** give all three, once, when the engine comes within a square. A well-fed village gains settlers there, and a hungry one loses them.
- **Each outpost has one crate,** bound for another that's two regions away, and worth the squares between them. Roll within a square of that one, at any speed, to earn its worth in renown. You have 3 s for each square, and after that it earns half.
- **Crates are numbered as they're loaded,** from 1, and `freight` and `survey` list them in that order. A crate keeps its number, and no other ever gets it, so `drop N` is refused if that crate has gone.
- **Crates are heavy.** There's room for one for every four villagers, rounded down, and each adds 2 coal to the 4 that a pace of speed above slow burns.
- **Renown** makes the village talked of at 25, trusted at 100, famous at 300 and legendary at 1000. The journey goes on after that.

## What's proved, and what's only tested
The compiler shows that a proved rule holds in every case. A tested one is only known to hold in the cases that the tests try. To check both, run `stet prove --thorough` and `stet test --thorough --scripts`.

A tick is one second of the journey, a pace is an eighth of a rail, and speed is in paces a tick. A rule marked † is proved for a journey that this release began. It isn't checked when a saved journey is opened, so for an older one it's only tested.

### The three rules of the brief
These three, from SPEC.md, are proved for every state that the railway can be in.
1. **Every rail is in exactly one place, and none can be lifted from under a wheel.** A rail is in the track, at the stern or at the bow. `undo` can't take one from under a wheel either, and the rear rail can always be lifted once the last wheel has left it.
2. **A piece is accepted only if its position, heading and height join the last.** So the track is never broken. A piece that joins is laid exactly when its square is free, its kind of rail is in reach and the village has the timber.
3. **The engine brakes in time to stop before the track ends.** It always has room to stop, though its speed never changes by more than one pace in a tick.

### Rails come round in order, so you can plan ahead
It's proved that lifting and passing keep the rails in order, and that laying takes one of the first four at the bow and leaves the others in order. Laying any number of rails and taking them all back restores that order. Any that were passed forward before the taking back began stay behind the others.

It's also proved that a route which joins on, and makes no more than 40 stakes in all, can be staked exactly when its rails will be in reach. The stakes stay joined and go on finding their rails, even after `undo`.† Plain `lay` lays only the piece that's staked next, and plain `unstake` leaves none standing. Laying a piece off the route pulls up all the stakes, and nothing else but `unstake` pulls up any.

It's only tested that the check of whether a route joins on lets every good one through, and that the journey can always go on.

### The engine obeys the throttle and stops at a halt
It's proved that each tick takes the speed a pace toward the throttle's, unless the track is too short, a halt is too near, the coal is too low or a foraging party is out. No work moves the engine, or touches the throttle or the halt. Only `go` and plain `stop` give a throttle order, and an order clears the halt just when it closes the throttle.

It's also proved that a halt is set exactly when its square is laid or staked ahead, isn't under the engine's front, and the engine can still stop there, and that a refusal changes nothing. The engine never rolls past a halt, however the route is changed.† When it comes to a stand at the far end of that rail, the throttle closes and the halt is cleared. It then stays on that square until a `go` takes effect, though that may be one that was typed long before.

The warning of short track is only tested.

### The stores add up
It's proved that a piece costs just its price in timber, which `undo` doesn't give back, and that no other work but foraging touches the stores. An outpost's supplies come aboard in full when the engine first rolls beside it, and never again. Otherwise the village only burns coal to gain speed and eats at dawn, and it never spends timber or coal that it doesn't have.

When settlers come and go is only tested.

### The engine waits for a foraging party
It's proved that a second party can't go out while one is out. A tick that begins while a party is out leaves a standing engine where it is, though time passes as usual. Timber is only gathered by a party that has gone out, and it brings at most one load, of one timber for every two villagers. The party ends whether or not that's saved, and it ends when its leader is taken off the crew, but not when anyone else is.

It's only tested that a party leaves only a standing engine, even while a tick is being saved, that it's out for 5 s, and that a leader who has gone is taken off the crew.

### Each crate is carried once, and paid for once
It's proved that a crate is loaded exactly when the engine stands beside an outpost whose crate is waiting, there's room, and the server says that no party is out. It's bound for the right outpost, it takes the next number, and its clock starts then. It never goes back, so it can't be loaded twice. It keeps its number, and no other crate gets that.† `drop N` throws away only the crate whose number is N, and no other work takes any.

It's also proved that a crate is handed down just when the engine comes within a square of its destination.† It then earns its worth, or half if it's late, and nothing else changes the renown.†

It's only tested that the server is right about the party, which refusal is given when several apply, and which title goes with the renown.

### The map keeps the whole journey
It's proved that the engine skips no square, that each one it rolls onto is charted, and that the map never loses anything. A journey keeps its seed, and never forgets a call at an outpost.

The map's wider zooms and the drawing of every map are only tested. So is that a seed gives the same ground and outposts in every release.

### The crew hears what happens
It's proved that the rest of the crew is sent news of any work that's done, even if its player's connection drops partway, and of any timber that a party is known to have saved. Work sends news to everyone exactly when it has loaded a crate, and the village could pay for a pace of speed just before that and can't just after. A tick reports a halt just when the engine comes to a stand there, in place of any other news of standing.

It's only tested that news reaches each player, and that everyone hears of throttle orders and halts in the order that they took effect. The proof only shows that those all go through the one function that keeps them in order. News of other work that ends at the same moment may come in either order. The wording of every reply and piece of news is only tested too, as is the news of deliveries, of burning the last coal and of time standing still.

### Commands do what they say, and confirmed work is kept
It's proved that the rules never refuse a survey. Nor do they refuse to lift, pass or take back a rail, or to pull up stakes, when the railway and the stakes allow it.

It's only tested that a line is read as the right command, that a command asks for the right steps of work and goes on to do each, that work takes its time, and that players can act at once. So is that confirmed work survives a crash, a power failure or a bad disk. The tests simulate those for each kind of work, for the throttle, for setting and reaching a halt, for a call at an outpost and for a delivery. That a journey from an older release opens as it stood is only tested too.

All the proofs take Stet's store at its word, including that a change which fails is dropped whole. They don't rule out a panic, except in working out the stakes' rails.†

## The code
NOTES.md has the rules that must always hold, and the finer ones that this page leaves out. The program is in src, in three layers.
- **The rules** never wait. They're in geometry, motion, railway, country, village, freight, stakes and atlas, and state joins them into the saved journey. Its parts are in src/state, where rules.stet says what every saved change has to prove, including those of commands that are added later. A job is one command's work, such as `lift 3`, and plans turns it into tasks, such as lifting one rail. The files named _specs spell out claims, and those named _lemmas hold only proofs.
- **The words and pictures** for the journey are in reports, refusals, survey and maps. Those about players and their typing stay with talk, crew, news and protocol.
- **The server** starts in main. For each connection, talk and session carry the conversation, protocol parses a line, and jobs and foraging do the work that takes time. clock moves the engine, and crew knows who's aboard and who's out. Begin with news to see how anything reaches the other players.

A module's own tests are beside it. Those in test/scenes run the whole server on a simulated network, disk and clock, with a file for each subject. test/journeys holds journeys that older releases saved, and test/crowd.py runs the built server with a full crew.

## Journeys from older releases
A journey that an older release saved opens as it stood, and gains what that release lacked.
- One from before `undo` kept the rails' places has none for the track that it had laid, so `undo` puts those rails at the front of the bow.
- One from before freight has no renown, and every crate is waiting, even at outposts that it has called at.
- One from before halts has no halt.
- One from before crates kept their numbers has those aboard numbered from 1 in the order loaded, and the next one loaded follows on.

Back up the journey's folder first if you may want to go back. An older release opens a journey again unless it would lose something that it doesn't know of, such as a halt that's set or the crates' numbers. It then exits with 2, and leaves the journey as it was.
