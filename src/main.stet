// until-green --listen HOST:PORT --plans FILE
//
// A UDP server that says when each movement at a traffic signal will next turn green. It keeps
// nothing between datagrams, so a tester that hears no reply just asks again.
import cli
import io
import net
import serving
import settings
import tasks
import ./plans_file { Plans }
import ./protocol

const max_datagram_size = 65_535

// The claims on `answer` cover every reply, and package.stet allows no other way to send.
claim never uses Udp.reply except [answer]

data Options is cli.Cli {
  listen: net.Address,  // where testers send their requests
  plans: cli.File,      // the timing plans, in JSON
}

data Datagram { sender: net.Peer, bytes: List<u8> }

fn next_datagram(socket: net.Socket) -> tasks.Next<Datagram> {
  var bytes = List<u8>()
  match Udp.receive(socket, edit bytes, max_datagram_size) {
    :ok(_, sender) => :ok(Datagram { sender, bytes })
    :refused | :timed_out => :not_yet
    :closed | :canceled | :malformed => :done
  }
}

fn answer(socket: net.Socket, plans: Plans, datagram: Datagram) {
  // Whoever is named as the sender gets one reply at most, of at most three times the size.
  claim before Udp.reply(_, to, bytes) {
    to == datagram.sender and bytes.size <= 3 * datagram.bytes.size
  }

  claim Udp.reply.calls.size <= 1

  // What's sent is the reply to this datagram, and it's sent whenever there is one.
  claim before Udp.reply(_, _, bytes) {
    protocol.respond(plans, datagram.bytes) is some(expected) and bytes == expected
  }

  claim if protocol.respond(plans, datagram.bytes) is not none { Udp.reply called }

  reply = protocol.respond(plans, datagram.bytes) else return
  _ = Udp.reply(socket, datagram.sender, reply)  // Like any datagram, this one may be lost.
}

// Returns true if it was canceled, and false if the socket failed.
fn serve(socket: net.Socket, plans: Plans) -> Bool {
  tasks.workers<Datagram>(
    limits: tasks.request_limits,
    () => next_datagram(socket),
    datagram => answer(socket, plans, datagram),
  )
  tasks.is_canceled()
}

// This isn't `settings.json_file`, which can be told to skip unknown keys. A misspelled crosswalk
// would then be a movement for vehicles, and its crossing would be cut short.
fn read_plans(file: Path) -> Plans fails settings.Invalid {
  Plans.decode(io.read(file)) catch e { fail settings.invalid("--plans", "{e}") }
}

// The exit code is 2 for a bad option or plans file, and 1 for any other failure.
fn main() -> u8 {
  options = cli.read<Options>("until-green")
  plans = read_plans(options.plans.path())
  _serving = serving.begin()
  socket = net.listen_udp(options.listen.host, options.listen.port)
  port = LocalPort.of_socket(socket) else panic("an open UDP socket has a port")
  Console.line("listening on {options.listen.line_with_port(port)}")
  was_told_to_stop =
    tasks.cancel_when(() => serve(socket, plans), () => { _ = Signal.wait_for_term() })
  if was_told_to_stop { return 0 }
  Log.line("the socket failed")
  1
}
