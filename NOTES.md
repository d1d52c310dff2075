# Notes

## Open questions
None.

## Rules that must always hold
1. Every one of the forty rails is in exactly one place.
2. No rail is lifted or taken back from under a wheel, or from the track that the engine needs to stop on.
3. A piece is accepted only if its position, heading and height join the last.
4. The engine brakes in time to stop before the track ends.
5. Rails come back to the bow in the order they were used, and only the first four there are in reach. Laying some and taking them all back leaves that order as it was.
6. The stakes join the track and each other, and still find their rails in reach after any `undo`. Plain `lay` never lays a piece whose stake has been pulled up.
7. Nobody spends supplies that the village doesn't have, and an outpost gives its own once. Every piece that's laid is paid for, and no other work but foraging touches the stores.
8. Every square that the engine rolls onto is charted for good, and any outpost beside it is called at.
9. The country never changes.
10. No work takes effect before its time has been spent.
11. However players come and go, only one party is out at a time, and each load of timber takes its full 5 s. The engine never moves while that party is out, and never waits for one that's no longer out.
12. The engine never rolls past a halt that's set. The crew is told that it has halted only when it stands on that square, and it then stays there until a `go` takes effect.
13. Every crate is in exactly one place: waiting at its outpost, aboard, or gone for good. None is loaded or paid for twice.
14. A crate's number never changes or passes to another crate, so `drop N` only ever throws away the crate that was shown as N.
15. Renown changes only when a crate reaches its own destination, by just what it earns, and the engine never carries a crate past there.
16. What the crew was told has happened is never lost.
17. Every player hears of throttle orders, halts set and halts reached in the order that they took effect, counting the replies to their own orders.
18. Everyone is told when a load leaves the village out of coal, whatever the others are doing, and no other load is announced that way.

## Other rules
These are the ones that neither SPEC.md nor README.md gives.

### Players and time
- There's one engine for each server, which refuses to start if `--seed` isn't the saved journey's.
- A name is up to 16 ASCII letters or digits, in any case, so that no two look alike. A first line that can't be a name closes the connection.
- Up to 200 players can connect. A line over 400 bytes, or 30 minutes of silence, ends a connection.
- A player who is 32 KB of news behind misses some, and is told so, but never misses a reply.
- Time passes only while someone is aboard and a line has been typed in the last five minutes. Otherwise everything freezes, even a rolling engine.
- Time also stands still while ticks can't be saved. Everyone is told so once, and is told once that it moves on again at the first tick that's saved, before that tick's other news.

### Work
- Each rail lifted, passed or laid takes 0.4 s, and walking takes 1 s for each post. `load` and `drop` take 2 s on the deck, and the engine waits for neither. Speech, throttle orders and `stop at` take 0.5 s.
- Work is judged when its player reaches the post, and `stop at` when it's taken up. What can't be done is refused then, and anything else takes effect when its time is up, if it still can.
- What a busy player types waits its turn. A job stops at its first refusal, or when its player is found to have gone, and what it did stays done. The rest of the crew hears of it when the job stops.

### Track and stakes
- A piece takes 1 timber for each level that it's above or below the ground, 2 more on a lake and 4 more in a crag. A ramp is measured at whichever end is nearer the ground.
- The track can't cross itself, at any height, but it may cross its old trail or an outpost's square.
- A route is placed from where the railhead is when its command is taken up. If someone else lays first, the rest of it is refused.
- Plain `lay` is for the stakes that stand when it's taken up, and stops at the first of them that's no longer staked next.
- A staked piece's timber and crossings are checked only when it's laid. If any are staked, `undo` stakes the piece that it takes back, even beyond 40.
- `undo` finds a rail's place at the bow whoever laid it, and across a restart. A rail of the opening track has no such place, and goes to the front.

### Driving and halts
- The engine is three rails long. Slow, half and full are 2, 4 and 8 paces a tick, and plain `go` is half. `go stop` is another way to type plain `stop`.
- The throttle stays open at the end of the track, unless it's a halt, so the engine moves on as soon as there's more and no party is out.
- The crew is warned when a tick brings the rails ahead, counting any beyond a halt, down to four, or to the engine's speed if that's more. There's no warning if the track was that short already, as when the engine starts, or after `undo`.
- A pace's coal goes by the crates aboard as the tick begins. With less than that, the village is out of coal: the engine can keep its speed, and can still reach slow. Everyone is told when a burn brings that about, even if an outpost's supplies come on the same tick.
- A staked route may come to a square twice, and a halt is for the first time. The square under the engine's front is refused even if it's staked again. One further back is accepted if it's staked again.
- A halt whose square has left the route does nothing until track is laid there again.
- An engine that stands short of the far end of its halt's rail, because the throttle was at stop, hasn't halted, and the halt stays set.

### Foraging
- A party goes out when its leader has reached the deck. If a tick is being saved just then, it waits to see whether that moves the engine.
- Throttle orders are kept while a party is out, and obeyed from the first tick at which none is, so forages back to back may keep the engine waiting.
- `status`, `crew` and a newcomer's welcome name the leader of a party that's out.
- A party comes back empty-handed as soon as its leader is found to have gone, or if its timber can't be saved. If the timber may have been saved, only the leader is told.
- A leader who has only stopped sending or reading hasn't gone, and the party is back on time. A clean hang-up looks the same, until sending news to that player fails.
- After a restart no party is out, and an unfinished forage has brought nothing.

### The village and the land
- The village starts with four founders, 60 coal, 20 timber and 60 food. Each villager eats 1 food a day. On a day without enough, the newest settler leaves. Founders never do.
- A settler joins at an outpost if there's then three days' food for everyone, up to 24 villagers.
- There's one outpost in each region of 12 by 12 squares. Only the square under the engine's front counts for reaching it.
- `survey` lists only outposts that haven't been called at, even if a crate still waits at one that has.
- Land is blank on the map until the engine has come near it, or it has been surveyed. A close view shows `{!}` even there, but the engine, track, stakes and next piece are drawn over it.

### Crates
- A crate is bound north, east, south or west, as its outpost's x + y is 0, 1, 2 or 3 above a multiple of 4. The squares that make its worth are counted east-west plus north-south.
- `load` gives the first refusal that applies: a rolling engine, no outpost, no crate left, a party out, no room.
- Crates stay aboard if settlers leave, so `freight` may show `2 of 1`.
- If crate N isn't aboard when `drop N` is taken up, it's refused without the walk to the deck.
- A crate is on time up to and including tick 3 × worth after its loading. It's shown as late from that tick, since the next is the soonest that it could arrive.
- Crates that arrive together go down in the order loaded. Each is announced after any supplies and before any dawn, and a new title straight after the crate that earns it.
