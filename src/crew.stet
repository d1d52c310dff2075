// The players who are aboard now, who is out foraging, and the news that each has yet to hear. None
// of this is saved, so neither a restart nor a bad disk can leave a party out.
import shared_state { SharedState, Table, Tx, Visitor }
import tasks
import ./names { Name }
import ./notices { Noticeboard, Reply }

const max_unread_size = 32 << 10  // A player who is further behind than this misses some news.
const attention_span = 5m
const news_added = tasks.Notify.new()

// These are in order along the engine.
pub table Post | place: Str {
  stern        | "at the stern"
  deck         | "on the deck"
  bow          | "at the bow"
}

data Hand { post: Post = :deck, unread: Text = "", has_missed_news: Bool = false }

pub type Crew {
  hands: Table<Name, Hand> = Table(),
  party_leader: Name? = none,  // Who the villagers are out foraging with.
  last_line_at: MonotonicTime? = none,
  last_told: Int = 0,  // The number of the last notice that was passed on.
}

pub shared port Aboard = SharedState<Crew>

fn Crew.visit_tables(edit self, edit visitor: Visitor) { @hands.visit(edit visitor) }

pub fn new() -> SharedState<Crew> { shared_state.new(Crew {}, Crew.visit_tables) }

// A place in the crew. However its connection ends, the cleanup frees the name, and brings back any
// party that the member was leading.
pub unique type Member { pub readonly name: Name } cleanup leave(name)

// Returns none if someone aboard has that name.
pub fn join(name: Name) -> Member? {
  has_joined = shared_state.change(Aboard, (crew, tx) => {
    if crew.hands.has(name) { return false }
    crew.announce(edit tx, "{name} climbs aboard.")
    crew.hands.put(name, Hand {})
    true
  })

  if has_joined { Member { name } } else { none }
}

fn leave(name: Name) {
  shared_state.change(Aboard, (crew, tx) => crew.remove(edit tx, name))
}

fn Crew.remove(edit self, edit tx: Tx, name: Name) {
  // **A party ends when its leader leaves,** and not when anyone else does.
  claim @party_leader == if old @party_leader == name { none } else { old @party_leader }

  @hands.remove(name)
  if @end_party(name) { @announce(edit tx, empty_handed) }
  @announce(edit tx, "{name} steps down.")
}

// Moves the member to a post, and returns how many posts away it was.
pub fn Member.walk_to(self, post: Post) -> Int {
  old_post =
    shared_state.change(Aboard, (crew, _) => replace(edit crew.hands.at_to_edit(@name).post, post))
  (Int(post) - Int(old_post)).abs()
}

pub fn roll_call() -> Text {
  shared_state.read(Aboard, crew => {
    crew.hands.keys().sorted().map(name => "{name} is {crew.whereabouts(name)}.").join("\n")
  })
}

fn Crew.whereabouts(self, name: Name) -> Text {
  if @party_leader == name { "out foraging" } else { @hands.at(name).post.place }
}

// Records that a player has typed something.
pub fn note_activity() {
  now = Clock.monotonic()
  shared_state.change(Aboard, (crew, _) => { crew.last_line_at = now })
}

// Whether anyone is aboard, and someone has typed lately.
pub fn is_awake() -> Bool {
  now = Clock.monotonic()
  shared_state.read(Aboard, crew => {
    not crew.hands.is_empty() and crew.last_line_at is some(then) and now - then < attention_span
  })
}

// ## The foraging party

pub const empty_handed: Str = "The villagers come back empty-handed."

pub data AlreadyOut { leader: Name }

pub fn party_leader() -> Name? { shared_state.read(Aboard, crew => crew.party_leader) }

pub fn Member.begin_party(self) fails AlreadyOut {
  shared_state.change(Aboard, (crew, tx) => crew.begin_party(edit tx, @name))
}

pub fn Member.end_party(self) {
  _ = shared_state.change(Aboard, (crew, _) => crew.end_party(@name))
}

fn Crew.begin_party(edit self, edit tx: Tx, name: Name) fails AlreadyOut {
  // **A party can go out exactly when no other is out.**
  claim succeeds == (old @party_leader is none)
  claim if succeeds { @party_leader == name } else { @party_leader == old @party_leader }

  if @party_leader is some(leader) { fail AlreadyOut { leader } }
  @party_leader = name
  @announce(edit tx, "{name} leads the villagers out. The engine will wait for them.", except: name)
}

// Returns false if that player wasn't leading one.
fn Crew.end_party(edit self, name: Name) -> Bool {
  claim result == (old @party_leader == name)
  claim @party_leader == if result { none } else { old @party_leader }

  if @party_leader != name { return false }
  @party_leader = none
  true
}

// ## Each player's queue of news
// Other modules add to these through news.stet, which says when to use each way.

fn Crew.announce(edit self, edit tx: Tx, news: Str, except: Name? = none) {
  for name in @hands.keys() {
    hand = @hands.at(name)
    if name == except or hand.has_missed_news { continue }
    edit hearer = @hands.at_to_edit(name)
    hearer.has_missed_news = hearer.unread.size + news.size > max_unread_size
    hearer.unread.add(
      if hearer.has_missed_news { "* You missed some news.\n" } else { "* {news}\n" }
    )
    tx.wake_all(news_added.derive_from_text(name))
  }
}

pub fn announce(news: Str, except: Name?) {
  shared_state.change(Aboard, (crew, tx) => crew.announce(edit tx, news, except))
}

pub fn last_told() -> Int { shared_state.read(Aboard, crew => crew.last_told) }

// Passes on each notice that hasn't been already, whichever change posted it.
pub fn announce_from(board: Noticeboard) {
  shared_state.change(Aboard, (crew, tx) => {
    for (number, notice) in board.after(crew.last_told) {
      crew.announce(edit tx, notice.news, except: notice.reply?.to)
      if notice.reply is some(reply) { crew.answer(edit tx, reply) }
      crew.last_told = number
    }
  })
}

// A reply takes its place among the news, but is never missed. A player is owed one at a time.
fn Crew.answer(edit self, edit tx: Tx, reply: Reply) {
  edit hand = @hands.get_to_edit(reply.to) else return  // They have left since.
  hand.unread.add("{reply.text}\n")
  hand.has_missed_news = false  // so that they're told again if they miss what comes after it
  tx.wake_all(news_added.derive_from_text(reply.to))
}

pub fn Member.news_signal(self) -> tasks.Notify { news_added.derive_from_text(@name) }

pub fn Member.has_news(self) -> Bool {
  shared_state.read(Aboard, crew => not crew.hands.at(@name).unread.is_empty())
}

pub fn Member.take_news(self) -> Text {
  shared_state.change(Aboard, (crew, _) => {
    edit hand = crew.hands.at_to_edit(@name)
    hand.has_missed_news = false
    replace(edit hand.unread, "")
  })
}
