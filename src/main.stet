// REPORT_SECRET=… rain --network FILE --reports HOST:PORT [--data DIR]
//
// Turns the fading of radio links into maps of rainfall. README.md describes the protocols.
import cli
import net
import serving
import settings { Secret }
import system
import tasks
import server/config
import server/saved_state
import ./intake
import ./network { Description, Network }
import ./signatures
import ./state { database }

data Options is cli.Cli {
  network: cli.File,     // the JSON file that describes the links
  reports: net.Address,  // where links send their reports, over UDP
  data: cli.File?,       // the folder for saved data (data by default)
}

fn read_secret() -> Secret {
  secret = settings.secret("REPORT_SECRET") else fail config.exit_error(2, "set REPORT_SECRET")
  if secret.expose().size < signatures.min_secret_size {
    fail config.exit_error(2, "REPORT_SECRET needs at least {signatures.min_secret_size} bytes")
  }

  secret
}

fn serve(options: Options, network: Network, secret: Secret) {
  _serving = serving.begin()
  socket = net.listen_udp(options.reports.host, options.reports.port)
  Console.line("ready")
  tasks.cancel_when(
    () => intake.serve(socket, network, secret),
    () => { _ = Signal.wait_for_term() },
  )
}

// The exit code is 2 for a bad setting, 3 if the data is in use, 4 if it's damaged, and 1 for any
// other failure.
fn main() {
  system.private_file_modes()
  options = cli.read<Options>("rain")
  network = Network(
    settings.json_file<Description>(options.network.path())
  ) catch network.Mistake(mistake) {
    fail config.exit_error(2, "in the network file, {mistake}")
  }

  secret = read_secret()
  data: Path = options.data?.path() else "data"
  with saved_state.Store = database.open_in(data, saved_state.Options {}) {
    database.upkeep().run(() => serve(options, network, secret))
  }
}
