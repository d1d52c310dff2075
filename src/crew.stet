// The players who are aboard now. None of this is saved.
import shared_state { SharedState, Table, Visitor }

// Everyone sees a name, so it mustn't be able to pass for a message.
pub type Name = Text where 1 <= it.size <= 16 and it.bytes.all(c => c is 'a'..='z' | '0'..='9')

pub table Post | place: Str {
  stern        | "at the stern"
  deck         | "on the deck"
  bow          | "at the bow"
}

data Hand { post: Post = :deck }

pub type Crew { hands: Table<Name, Hand> = Table() }
pub shared port Aboard = SharedState<Crew>

fn Crew.visit_tables(edit self, edit visitor: Visitor) { @hands.visit(edit visitor) }

pub fn new() -> SharedState<Crew> { shared_state.new(Crew {}, Crew.visit_tables) }

// A place in the crew. However its connection ends, the cleanup frees the name.
pub unique type Member { pub readonly name: Name } cleanup leave(name)

// Returns none if someone aboard has that name.
pub fn join(name: Name) -> Member? {
  has_joined = shared_state.change(Aboard, (crew, _) => {
    if crew.hands.has(name) { return false }
    crew.hands.put(name, Hand {})
    true
  })

  if has_joined { Member { name } } else { none }
}

fn leave(name: Name) {
  shared_state.change(Aboard, (crew, _) => crew.hands.remove(name))
}

pub fn roll_call() -> Text {
  shared_state.read(Aboard, crew => {
    crew.hands.keys().sorted().map(name => "{name} is {crew.hands.at(name).post.place}.").join("\n")
  })
}
