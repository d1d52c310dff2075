# The Last Forty Rails

A game for a crew, played over TCP with any line-by-line client. You drive a village on wheels across endless country, and you own forty rails. So you lift the track from behind, pass it along the deck, and lay it again before the wheels arrive. Carry crates from outpost to outpost, and hurry, until the village is legendary. The crew can't lose. Bad planning costs time, supplies and villagers, but the journey can always go on.

```
 10 -1 -1 -1 -1 -1 (^)-1 -1 -1      [>] engine, [#] village
  9 ^^^-1 -1 -1 -1  * -1 -1 ^^^     === track, * stake, (^) next piece
  8 -1 -1 [>]=======+ -1 -1 ^^^     {O} outpost, : old trail
  7 -1 -1 [#]-1 -1 -1 -1 -1 ^^^     ~~~ lake, ^^^ crag
  6  .  . [#] . -1 -1 -1 -1 ^^^     . level ground, -1 a level lower
  5  .  .  :  . -1 -1 -1 ~~~~~~
```

## Running it
    stet build
    tmp/main --listen 127.0.0.1:4040 --seed 1

Each player then connects, as with `nc 127.0.0.1 4040` or telnet, and types a name. The journey is saved in the folder `data`, or the one that `--data` names. `--seed` chooses the country for a new journey, which is otherwise random. There are no passwords and no encryption, so listen only where you trust everyone.

## Playing
With seed 1, this reaches the first outpost in half a minute:

    stake lsssussd
    lay
    go

Once the engine stands there, this delivers your first crate:

    stop
    lift
    pass
    lay rssdslsrsrslsudlrsrlssssssssssus
    load
    go

Then `lift`, `pass`, `survey` for the next one, and keep going. `help` lists the commands.

| Command | What it does |
|-|-|
| `lift [N]`, `pass [N]` | Lift the rails that the engine has left behind, and pass them to the bow |
| `survey` | Chart the land ahead, price the next piece, and list nearby outposts, which way their crates go, and the crates aboard |
| `stake ROUTE`, `unstake [N]` | Plan the route, and see which rails will be in reach at its end |
| `lay [ROUTE]`, `undo` | Lay rails along the stakes or a route, or take the last one back to its place at the bow |
| `lay SHAPE at X Y HEADING HEIGHT` | Lay one piece, if the railhead is exactly there |
| `go [slow\|half\|full]`, `stop` | Set the throttle. The engine brakes by itself for the end of the track |
| `stop at X Y` | Set a halt on a square of the route ahead, laid or staked. The engine stands there until the next `go` |
| `forage` | Lead the villagers out for timber, if the engine is standing. One party goes at a time, and the engine waits for it |
| `load`, `drop N` | Take the crate of the outpost that the engine stands beside, or throw one away for good |
| `freight` | See the village's renown, and where each crate aboard is bound and by when |
| `look [X Y]`, `map` | See the land close up, where `{!}` is a crate's destination, or the whole journey |
| `status`, `village`, `crew`, `say WORDS`, `quit` | See how things stand, talk, or leave |

A route is made of `straight`, `left`, `right`, `up` and `down`, or their initials run together. A line that begins with `* ` is news, and one that begins with `No: ` is a refusal.

- **Rails come round in order.** There are 24 straights `=`, 10 curves `(` and 6 ramps `/`, and only the first four at the bow are in reach. Use three curves in a row today, and they'll come back in a row tomorrow.
- **Work takes time,** and so does walking between the stern, the deck and the bow. One player can manage in fits and starts. A crew that keeps to its posts can keep the engine rolling.
- **A halt** lets you stop for a crate and get on with laying. In a new journey with seed 1, try `lay lsssussdrlssssds`, `stop at 6 7` and `go`. The engine brakes as late as it can, and once it stands there the throttle is at stop and the halt is cleared. There's one halt at most, which `status` shows. A new one replaces it and plain `stop` clears it, but `go` and changing the route don't. One that the engine is too fast for is refused.
- **Timber** pays for track that isn't on level meadow. **Coal** is burned only to gain speed, so braking wastes it. **Food** is eaten every day, which is a minute.
- **Outposts** give all three, once, when the engine comes within a square. A well-fed village gains settlers there, and a hungry one loses them.
- **Each outpost has one crate,** bound for another that's two regions away, and worth the squares between them. Roll within a square of that one, at any speed, to earn its worth in renown. You have 3 s for each square, and after that it earns half.
- **Crates are numbered as they're loaded,** from 1, and `freight` and `survey` list them in that order. A crate keeps its number, and no other ever gets it, so `drop N` is refused if that crate has gone.
- **Crates are heavy.** There's room for one for every four villagers, rounded down, and each adds 2 coal to the 4 that a pace of speed above slow burns.
- **Renown** makes the village talked of at 25, trusted at 100, famous at 300 and legendary at 1000. The journey goes on after that.

## What's proved
A tick is one second of the journey, a pace is an eighth of a rail, and speed is in paces a tick. A job is one command's work, such as `lift 3`, and a task is one step of it, such as lifting one rail.

These hold for every state of the railway, and only src/railway.stet can change one.
- Each of the forty rails is in exactly one place: in the track, at the stern or at the bow.
- Lifting a rail or taking one back never changes what's under the engine's wheels. The rear rail can always be lifted once the last wheel has left it.
- The railway accepts a piece exactly when its position, heading and height join the last, its square is free and its kind of rail is in reach. The track is never broken.
- The engine always has room to stop before the track ends, and its speed never changes by more than one pace in a tick.
- Lifting and passing never change the order of the rails. Laying takes one of the first four at the bow, and leaves the others in order.
- Laying any number of rails and then taking them all back leaves every rail in the order that it had before. Any that were passed forward before the taking back began stay behind the others at the bow.

These hold for each task of work and each tick.
- A tick rolls the engine once, and onto at most one new rail. Its speed goes a pace toward the throttle's, unless the track is too short, a halt is too near, there's too little coal for that with the crates aboard, or a foraging party is out. No work moves it.
- A tick that begins while a party is out leaves a standing engine where it is, and treats the throttle, the days and the meals as usual. No other tick holds the engine.
- When the engine comes to a stand at the far end of its halt's rail, that tick sets the throttle to stop, clears the halt, and reports it in place of any other news of standing. No other tick reports a halt, and no other tick or task changes the throttle or the halt.
- A piece is laid exactly when the railway accepts it and the village can pay, and it takes just its price in timber. For plain `lay`, it also has to be staked next. Foraging brings one timber for every two villagers. No other work touches the stores.
- An outpost's supplies come aboard in full when the engine first rolls onto a square beside it, and never again. Otherwise a tick only burns coal for speed and feeds the village at dawn. The village never spends timber or coal that it doesn't have.
- Lifting, passing, taking back and pulling up stakes are never refused when the railway or the stakes allow them.
- A route that joins on, and makes no more than 40 stakes in all, is accepted exactly when its rails will be in reach. Stakes are only pulled up by `unstake`, or by laying something else.
- A crate is loaded exactly when the engine stands beside an outpost whose crate is waiting, no party is out and there's room. It's bound for the right outpost, takes the next number, and its clock starts then.
- A tick hands down just the crates whose destination is within a square of the engine's front. A drop takes just its own crate, and no other work takes any.

These hold for each order to the driver.
- A halt is set exactly when its square is laid or staked ahead, isn't under the engine's front, and the engine can still stop there. Nothing else changes, and a refusal changes nothing.
- Setting the throttle to stop clears the halt, and opening it doesn't. Only `go` and plain `stop` give a throttle order.

These hold for each job, whatever the rest of the crew does meanwhile.
- Plain `lay` only lays the piece that's staked next, and leaves the other stakes standing. Plain `unstake` leaves none.
- `drop N` only throws away the crate whose number is N.
- If a job has done any work, the rest of the crew is sent news, even when its player's connection drops partway.
- A job sends news to everyone, its own player included, exactly when it has loaded a crate, and the village could pay for a pace of speed just before that and can't just after.

These hold for each forage.
- A second party can't go out while one is out.
- Timber is only gathered once the party has gone out, and it brings at most one load.
- The party ends once its timber has been saved, or the save has failed. The rest of the crew is sent news if the save succeeded.
- Taking the leader off the crew ends the party, and taking anyone else off doesn't.

These hold for every change that's saved, so a command that's added later has to prove them too. They're in src/state/rules.stet, and all but the last six are also checked before each save.
- The country never changes, the map never loses anything, and a call at an outpost is never forgotten.
- New track is paid for.
- The engine skips no square. Each one that it rolls onto is charted, and any outpost beside it has been called at.
- The stores grow only by an outpost's first call, or by what a standing village can forage.
- A crate comes aboard exactly when it leaves its outpost, and it never goes back, so none is loaded twice.
- An engine that stands with its throttle at stop stays on its square. So one that has halted waits until a `go` takes effect, though that may be one that was typed before the halt.
- If the track leads to a halt, the engine has room to stop there, however the route is changed. Its front never leaves a square that has a halt on it.
- No crate aboard is also waiting, is aboard twice, or is within a square of its destination. So the engine never carries one past there, and none is paid for twice.
- A crate keeps its number, and a new one's is higher than any that has been given. So no two crates ever have the same one.
- Renown changes by just what's owed to the crates that have reached their destination: the worth of each that's on time, and half of each that's late.
- The stakes join the track and each other, and each will find its rail in reach, even after `undo`. So working out their rails never panics, and the railway accepts the next one once four rails are at the bow and its square is free.

### Where the proofs stop
- The last five rules, about room to stop at a halt, crates aboard, their numbers, renown and stakes, are proved for a journey that this release began. They aren't checked when a saved journey is opened. That an older one obeys them, and opens with no halt and with the crates, numbers and renown that it had, is only tested.
- The proofs about news say that a tick reports it, or that a job or a forage sends some. That it reaches each player is only tested.
- Orders and ticks are proved to go through the one function that keeps their news in order. That everyone then hears of throttle orders and halts in the order that they took effect is only tested. The news of other work that ends at the same moment may come in either order.
- Stakes are proved to join on. That the check for this lets every good route through is only tested.
- The proof about loading takes the server's word for whether a party is out. That, and which refusal is given when several apply, are only tested.
- The proofs about tasks don't say that a job goes on to do each of its tasks. That's only tested.
- The proofs about parties cover one tick or one forage, and not how they overlap. That a party only leaves a standing engine, even while a tick is being saved, is only tested. So is that it's out for 5 s, and that a leader who has gone is taken off the crew.
- Prices and supplies are proved against the country as it's generated. That a seed gives the same ground and outposts in every release is only tested.
- The map is proved to keep each square at its closest zoom. The wider zooms are only tested.
- The proofs take Stet's store at its word, including that a change which fails is dropped whole. Apart from the stakes' rails, they don't rule out a panic.

## What's only tested
That includes parsing, that each command asks for the right tasks, that work takes its time, the wording of replies and news, that the lists show each crate's number, a tick's warnings of short track and no coal, the news that time stands still and moves on, the titles, that the news of a delivery comes in order and tells what was earned, when settlers come and go, that an older saved journey opens, that the journey can always go on, the drawing of maps, and players acting at once. So is that confirmed work survives a crash, a power failure or a bad disk, which is simulated for each kind of work, for the throttle, for setting and reaching a halt, for a call at an outpost and for a delivery.

## The code
- **The rules** never wait: geometry, motion, railway, country, village, freight, stakes, atlas and notices. state joins them into the saved journey, and state_rules says how that may change. The files named _lemmas hold only proofs.
- **The words and pictures** are in reports, survey and maps.
- **The server** is main, with talk and session for each connection, protocol to parse a line, jobs and foraging for work that takes time, crew for who's aboard and who's out, clock to move the engine, and driving to keep the news of orders and ticks in order.

## Journeys from older releases
A journey that an older release saved opens as it stood, and gains what that release lacked.
- One from before `undo` kept the rails' places has none for the track that it had laid, so `undo` puts those rails at the front of the bow.
- One from before freight has no renown, and every crate is waiting, even at outposts that it has called at.
- One from before halts has no halt.
- One from before crates kept their numbers has those aboard numbered from 1 in the order loaded, and the next one loaded follows on.

Back up the journey's folder first if you may want to go back. An older release opens a journey again unless it would lose something that it doesn't know of, such as a halt that's set or the crates' numbers. It then exits with 2, and leaves the journey as it was.
