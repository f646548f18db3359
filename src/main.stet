// The broker's state is edited in place, where a panic would end every connection.
must only panic explicitly

import cli
import net
import tasks
import server/listener
import ./broker { Broker, Hub }
import ./memory/half_sent { HalfSent, Payloads }
import ./link { LinkSetting }
import ./shutdown
import ./talk
import ./ticker
import ./turns { Line, Turns }

// A telemetry broker that accepts a subscription only if it can meet its deadline.
data Options is cli.Cli {
  listen: net.Address,             // where publishers and subscribers connect
  link: List<LinkSetting>,         // a link and its capacity in bytes per tick, as in radio=200
  tick: ticker.TickLength = 10ms,  // how long a tick lasts
}
  where not link.is_empty(), "give at least one --link",
    Set.of(link.map(setting => setting.name)).size == link.size, "two links have the same name"

// The exit code is 2 for a bad option, and 1 for any other failure.
fn main() {
  Options { listen: address, link: links, tick } = cli.read<Options>("lanes")
  with Hub = Broker.new(links), HalfSent = Payloads.new(), Turns = Line.new() {
    has_listened = shutdown.limit(
      () => listener.serve(
        address.host,
        address.port,
        talk.options,
        port => Console.line("listening on {address.line_with_port(port)}"),
        connection => talk.handle_connection(edit connection, tick),
        talk.send_goodbye,
        background: () => ticker.run(tick),
      )
    )
    if not has_listened { tasks.quit(1) }
  }
}
