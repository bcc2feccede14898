// TOKENS=NAME:TOKEN,… switching --listen HOST:PORT --site FILE [--data DIR]
//
// A console for rehearsing and recording power switching. README.md lists its commands.
import cli
import io
import net
import semaphore
import system
import tasks
import server/config
import server/listener
import server/rules
import server/saved_state
import ./execution
import ./sites { Site }
import ./state { database }
import ./talk
import ./unsaved { Unsaved }

// The claims on `execution.load_site` and `commands.run` cover every write, since nothing else may
// make one.
claim never uses saved_state.Database.change except [take_up, talk.save]

// Nobody is served until this start is on record.
claim before run_listener { take_up returned _ }

data Options is cli.Cli {
  listen: net.Address,  // where consoles connect
  site: cli.File,       // the power model, in JSON
  data: cli.File?,      // the folder that holds the records (data by default)
}

fn read_site(file: Path) -> Site {
  sites.parse(io.read(file)) catch e { fail config.exit_error(2, "can't load {file}: {e}") }
}

fn take_up(site: Site) {
  claim if succeeds { saved_state.Database.change returned _ }

  is_known = database.state().has_site(site)
  database.change(rules.no_caller(), (state, tx) => {
    tx.allow_when_full()  // A server that's full of plans still has to take REPORTs.
    execution.load_site(edit state, site, tx.now)
  })

  if not is_known {
    Log.line("the site is new or edited, and has {site.breakers.size} breakers")
  }
}

fn run_listener(address: net.Address, site: Site, tokens: config.Tokens) {
  has_listened = listener.serve(
    address.host,
    address.port,
    talk.options,
    port => Console.line("listening on {address.line_with_port(port)}"),
    connection => talk.handle_connection(edit connection, site, tokens),
    talk.send_goodbye,
  )
  if not has_listened { tasks.quit(1) }
}

// The exit code is 2 for a bad setting, 3 if the data is in use, 4 if it's damaged, and 1 for any
// other failure.
fn main() {
  system.private_file_modes()
  options = cli.read<Options>("switching")
  tokens = config.tokens_from_env("TOKENS")
  site = read_site(options.site.path())
  folder: Path = options.data?.path() else "data"
  with saved_state.Store = database.open_in(folder, saved_state.Options {}),
      Unsaved = unsaved.Reports(),
      talk.Turns = semaphore.Semaphore.new(1) {
    take_up(site)
    database.upkeep().run(() => run_listener(options.listen, site, tokens))
  }
}
