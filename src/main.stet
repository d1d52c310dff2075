// rails --listen HOST:PORT [--data DIR] [--seed N]
//
// The Last Forty Rails: a game for a crew, played over TCP, one line at a time.
import cli
import net
import system
import tasks
import server/config
import server/listener
import server/rules
import server/saved_state
import ./clock { TickLock }
import ./crew { Aboard }
import ./news
import ./state { State, database }
import ./talk

// **Orders and ticks only take effect in changes whose news is kept in order.**
claim before State.drive inside news.change_and_tell { true }
claim before State.set_halt inside news.change_and_tell { true }
claim before State.tick inside news.change_and_tell { true }

data Options is cli.Cli {
  listen: net.Address,  // where players connect
  data: cli.File?,      // the folder that holds the journey (data by default)
  seed: Int?,           // the country that a new journey crosses (a random one by default)
}

fn begin_or_resume(seed: Int?) {
  if not database.state().has_begun {
    new_seed = seed else Random.below(1_000_000_000)
    database.change(rules.no_caller(), (state, _) => state.begin(new_seed))
  }

  saved_seed = database.state().country.seed
  if seed is some(wanted) and wanted != saved_seed {
    fail config.exit_error(
      2,
      "this journey has seed {saved_seed}. For a new one, give another --data",
    )
  }

  if database.state().freight.lacks_numbers() {
    database.change(rules.no_caller(), (state, _) => state.number_older_crates())
  }
}

fn run_listener(address: net.Address) {
  with Aboard = crew.new(), TickLock = clock.new_lock() {
    has_listened = listener.serve(
      address.host,
      address.port,
      talk.options,
      port => Console.line("listening on {address.line_with_port(port)}"),
      connection => talk.handle_connection(edit connection),
      talk.send_goodbye,
      background: clock.run,
    )
    if not has_listened { tasks.quit(1) }
  }
}

// The exit code is 2 for a bad option, 3 if the data is in use, 4 if it's damaged, and 1 for any
// other failure.
fn main() {
  system.private_file_modes()  // so that this machine's other users can't read what it saves
  options = cli.read<Options>("rails")
  data: Path = options.data?.path() else "data"
  with saved_state.Store = database.open_in(data, saved_state.Options {}) {
    begin_or_resume(options.seed)
    database.upkeep().run(() => run_listener(options.listen))
  }
}
