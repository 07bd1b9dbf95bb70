// REPORT_SECRET=… rain --network FILE --reports HOST:PORT --queries HOST:PORT [--data DIR]
//
// Turns the fading of radio links into maps of rainfall. README.md describes the protocols.
import cli
import cores
import io
import net
import settings { Secret }
import system
import tasks
import server/config
import server/listener
import server/rules
import server/saved_state
import server/saved_state_disk
import ./holds
import ./intake
import ./network { Description, Network }
import ./publisher
import ./signatures
import ./state { database }
import ./talk

// The secret is only read to check its size and to check signatures, and reports have one way in.
claim never uses Secret.expose except [read_secret, signatures.read_signed]
claim never uses signatures.read_signed except [intake.respond]
claim never uses state.State.record except [intake.respond]

// So do maps, which makes the publisher's claims true of every one that's saved.
claim never uses state.State.publish except [publisher.publish]

// Only the publisher removes them, and it asks first which are still being read.
claim never uses state.State.remove_expired_map except [publisher.remove_expired_map]

data Options is cli.Cli {
  network: cli.File,     // the JSON file that describes the links and gauges
  reports: net.Address,  // where they send their reports, over UDP
  queries: net.Address,  // where modelers connect, over TCP
  data: cli.File?,       // the folder for saved data (data by default)
}

fn read_secret() -> Secret {
  secret = settings.secret("REPORT_SECRET") else fail config.exit_error(2, "set REPORT_SECRET")
  if secret.expose().size < signatures.min_secret_size {
    fail config.exit_error(2, "REPORT_SECRET needs at least {signatures.min_secret_size} bytes")
  }

  secret
}

fn collect(socket: net.Socket, network: Network, secret: Secret) {
  tasks.cancel_when(() => intake.serve(socket, network, secret), () => publisher.run(network))
  if not tasks.is_canceled() {
    tasks.quit(io.report(1, "the socket for reports has failed"))
  }
}

// Returns after SIGTERM.
fn answer_queries(address: net.Address, network: Network) {
  has_listened = listener.serve(
    address.host,
    address.port,
    talk.options,
    port => Console.line("listening on {address.line_with_port(port)}"),
    connection => talk.handle_connection(edit connection, network),
    talk.send_goodbye,
  )
  if not has_listened { tasks.quit(1) }
}

fn serve(options: Options, network: Network, secret: Secret) {
  if not database.change(rules.no_caller(), (state, _) => state.adopt_settings(network)) {
    fail config.exit_error(2, "the data folder is for another grid or period_seconds")
  }

  socket = intake.listen(options.reports)

  // Queries have a thread of their own, so that none of their work can keep a report waiting. Core
  // 0 is this one, which is left to `collect`.
  tasks.cancel_when(
    () => cores.each(2, core => {
      if core == 1 { answer_queries(options.queries, network) }
    }),
    () => collect(socket, network, secret),
  )
}

// The exit code is 2 for a bad setting, 3 if the data is in use, 4 if it's damaged, and 1 for any
// other failure.
fn main() {
  system.private_file_modes()
  options = cli.read<Options>("rain")
  network = Network(
    settings.json_file<Description>(options.network.path())
  ) catch network.Mistake(mistake) {
    fail config.exit_error(2, "in the network file, {mistake}")
  }

  secret = read_secret()
  data: Path = options.data?.path() else "data"
  with saved_state.Store = saved_state_disk.open_in(database, data, saved_state.Options {}),
      holds.Holds = holds.Ledger() {
    database.upkeep().run(() => serve(options, network, secret))
  }
}
