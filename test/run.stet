// Runs the built server on real sockets, with the largest plans and the largest datagrams.
import exec
import io
import json { Json }
import net
import settings
import tasks

const max_udp_size = 65_507

// The plans file, as an operator would write it. These aren't the server's own types, so a change
// to one of those can't change the file unnoticed.
data PlansFile is Json { intersections: List<Plan> }
data Plan { name: Text, phases: List<Phase>, patterns: List<Pattern> = [] }
data Pattern { name: Text, cycle: Int, coordinated: Text, splits: Map<Text, Int> }
data Movement { name: Text, service: Text, crosswalk: Crosswalk? }
data Crosswalk { walk: Int, clearance: Int }

data Phase {
  name: Text,
  min_green: Int = 3600,
  extension: Int = 3600,
  max_green: Int = 3600,
  yellow: Int = 3600,
  red_clearance: Int = 3600,
  movements: List<Movement>,
}

fn longest_name(prefix: Str) -> Text { prefix.pad_end(32, '_') }

fn phase_name(at: Int) -> Text { longest_name("p{at}") }

fn movement_name(phase: Int, at: Int) -> Text { longest_name("m{phase}-{at}") }

fn pattern_name(at: Int) -> Text { longest_name("t{at}") }

fn largest_phase(at: Int, service: Str, crosswalk: Crosswalk?) -> Phase {
  movements =
    List.filled_by(8, index => Movement { name: movement_name(at, index), service, crosswalk })
  Phase { name: phase_name(at), movements }
}

// Every movement is a crosswalk, and every time is an hour.
fn crosswalk_plan() -> Plan {
  crosswalk = Crosswalk { walk: 3600, clearance: 3600 }
  Plan {
    name: "crosswalks",
    phases: List.filled_by(16, at => largest_phase(at, "on_call", crosswalk)),
  }
}

// Any of these movements can be stuck.
fn vehicle_plan() -> Plan {
  phases = List.filled_by(16, at => Phase { ..largest_phase(at, "on_call", none), min_green: 1 })
  Plan { name: "vehicles", phases }
}

// The splits fill the longest cycle. The first movement is on recall, and the rest have `service`.
fn coordinated_plan(name: Str, service: Str) -> Plan {
  crosswalk = Crosswalk { walk: 100, clearance: 100 }
  var phases = List.filled_by(16, at => {
    Phase { ..largest_phase(at, service, crosswalk), min_green: 100, yellow: 5, red_clearance: 5 }
  })

  phases[0].movements[0].service = "recall"
  splits = Map.of(phases, phase => (phase.name, 225))
  patterns = List.filled_by(16, at => {
    Pattern { name: pattern_name(at), cycle: 3600, coordinated: phase_name(0), splits }
  })

  Plan { name, phases, patterns }
}

fn largest_plans() -> PlansFile {
  PlansFile {
    intersections: [
      crosswalk_plan(),
      vehicle_plan(),
      coordinated_plan("coordinated", "on_call"),
      coordinated_plan("recalled", "recall"),
    ],
  }
}

fn every_movement() -> List<Text> { List.filled_by(128, at => movement_name(at / 8, at % 8)) }

fn largest_calls(movements: [Text]) -> Text { movements.map(name => "{name}:9999").join(",") }

// Gives each of the first phase's crosswalks a time. The last has the longest that's allowed.
fn rising_times() -> Text {
  List.filled_by(8, at => "{movement_name(0, at)}:{999_999_993 + at}").join(",")
}

// Every movement has the largest call. By default, the first phase has just turned yellow.
fn largest_request(
  plan: Str,
  id: Str = "1",
  phase: Int = 0,
  interval: Str = "yellow",
  elapsed: Int = 0,
) -> Text {
  state = "phase={phase_name(phase)} interval={interval} elapsed={elapsed}"
  "ask {id} {plan} {state} calls={largest_calls(every_movement())}"
}

fn send(socket: net.Socket, datagram: Str) {
  if Udp.write(socket, datagram) is not :sent { panic("a datagram couldn't be sent") }
}

fn ask(socket: net.Socket, request: Str) -> Text {
  send(socket, request)
  var reply = List<u8>()
  :ok(_, _) = tasks.limit_waits(10s, () => Udp.receive(socket, edit reply, max_udp_size))
    else panic("there was no reply")
  reply.utf8_lossy()
}

// These two pad the request to the largest datagram.
fn expect_ok(socket: net.Socket, request: Str) {
  reply = ask(socket, request.pad_end(max_udp_size))
  if not reply.starts_with("ok 1\n") { panic("expected a forecast, but got: {reply}") }
}

fn expect_error(socket: net.Socket, request: Str, message: Str) {
  reply = ask(socket, request.pad_end(max_udp_size))
  if reply != "error 1 {message}\n" { panic("expected `{message}`, but got: {reply}") }
}

fn late_walk(crosswalk: Str, seconds: Str) -> Text {
  "crosswalk {crosswalk} should have had its walk at least {seconds} seconds ago"
}

// The request, at the size that it's given, has to get a whole forecast in which the first movement
// waits for `times`. Then it has to get the same one, again and again, in the largest datagram.
fn expect_forecast(socket: net.Socket, request: Str, times: Str) {
  reply = ask(socket, request)
  lines = reply.lines()
  first = "movement {movement_name(0, 0)} waits {times} because={phase_name(1)}"
  if lines.size != 130 or lines[2] != first { panic("expected `{first}`, but got: {reply}") }
  for _ in 0..200 {
    if ask(socket, request.pad_end(max_udp_size)) != reply { panic("the reply changed") }
  }
}

fn check_largest_plan(socket: net.Socket) {
  request = largest_request("crosswalks")
  ["pad", "1", digits] =
    ask(socket, request).words().list()[..] else panic("no padding was asked for")
  size = digits.parse_digits(10) else panic("the padding isn't a number")

  // That's 7,200 seconds of clearance, and then 15 turns of 14,400.
  times = "earliest=223200.0 likely=223200.0 latest=223200.0"
  expect_forecast(socket, request.pad_end(size), times)
}

// README.md says that 6,000 bytes is enough for any plan.
fn check_enough_padding(socket: net.Socket) {
  id = longest_name("id")
  reply = ask(socket, largest_request("crosswalks", id).pad_end(6000))
  if not reply.starts_with("ok {id}\n") { panic("6,000 bytes wasn't enough: {reply}") }
}

// That's 10 seconds of clearance, and then 15 turns of 210, or at the latest of a whole split.
fn check_largest_pattern(socket: net.Socket) {
  request = "{largest_request("coordinated")} pattern={pattern_name(15)} clock=0"
  expect_forecast(socket, request.pad_end(6000), "earliest=3160.0 likely=3160.0 latest=3385.0")
}

// That's 7,200 seconds of clearance, and then 15 turns of 10,800.
fn check_every_detector_stuck(socket: net.Socket) {
  request = "{largest_request("vehicles")} stuck={every_movement().join(",")}"
  expect_forecast(socket, request, "earliest=169200.0 likely=169200.0 latest=169200.0")
}

// This green has been passing yield points for as long as a request can say.
fn check_longest_coordinated_green(socket: net.Socket) {
  green = largest_request("coordinated", interval: "green", elapsed: 1_000_000_000)
  request = "{green} waited=1000000000 walking=none pattern={pattern_name(15)} clock=0"
  message = "phase {phase_name(0)} green should have ended at least 999997200.0 seconds ago"
  expect_error(socket, request, message)
}

// The limit is 16 turns of 14,400 seconds, and a yellow and red of 7,200.
fn check_longest_wait(socket: net.Socket) {
  request = largest_request("crosswalks")
  expect_ok(socket, "{request} waited=237600")
  message = "a call should have been served at least 999762400.0 seconds ago"
  expect_error(socket, "{request} waited=1000000000", message)
}

// Every crosswalk of the resting phase is listed in each field, and the last is the most overdue.
fn check_longest_push(socket: net.Socket) {
  crosswalks = List.filled_by(8, at => movement_name(0, at))
  pushes = crosswalks.map(crosswalk => "{crosswalk}:1000000000").join(",")
  lists = "calls={largest_calls(crosswalks)} walking={rising_times()} pushed={pushes}"
  request = "ask 1 crosswalks phase={phase_name(0)} elapsed=1000000000 {lists}"
  expect_error(socket, request, late_walk(movement_name(0, 7), "999992800.0"))
}

// Every crosswalk of a clearing phase is past the limit, and the last is the most overdue.
fn check_push_past_limit(socket: net.Socket) {
  request = "{largest_request("crosswalks")} pushed={rising_times()}"
  expect_error(socket, request, late_walk(movement_name(0, 7), "999762400.0"))
}

fn check_longest_missed_walk(socket: net.Socket) {
  request = "ask 1 coordinated phase={phase_name(0)} elapsed=1000000000 walking=none"
  expect_error(socket, request, late_walk(movement_name(0, 0), "1000000000.0"))
}

fn check_largest_skip(socket: net.Socket) {
  request = "{largest_request("crosswalks")} next={phase_name(0)}"
  expect_error(socket, request, "phase {phase_name(1)} should not have been skipped")
}

// Every phase is on recall, so the last waits for 10 seconds of clearance and 14 turns of 110.
fn check_largest_soonest_start(socket: net.Socket) {
  request = "{largest_request("recalled", phase: 15)} pattern={pattern_name(15)}"
  expect_ok(socket, "{request} clock=1650")
  message = "phase {phase_name(15)} is out of step with pattern {pattern_name(15)}"
  expect_error(socket, "{request} clock=1649.9", message)
}

fn check_largest_nonsense(socket: net.Socket) {
  start = "ask 2 crosswalks phase={phase_name(0)} interval=red elapsed="
  for request in [
    start.pad_end(max_udp_size, '9'),
    "{start}0 calls=".pad_end(max_udp_size, ','),
    "{start}0 pushed=".pad_end(max_udp_size, ','),
    "{start}0 stuck=".pad_end(max_udp_size, ','),
    "{start}0{" x".repeat(32_000)}",
  ] {
    if not ask(socket, request).starts_with("error 2 ") { panic("nonsense wasn't refused") }
  }

  send(socket, "\0".repeat(max_udp_size))
  if not ask(socket, "ask 3".pad_end(64)).starts_with("error 3 ") { panic("noise was answered") }
}

// These reach the socket's own error paths, which no proof covers.
fn check_rude_testers(socket: net.Socket, port: net.Port) {
  send(socket, "")
  for _ in 0..20 {
    :ok(gone) = Udp.connect("127.0.0.1", port) else panic("there's no socket")
    send(gone, "ask 4".pad_end(64))
    Udp.close(gone)
  }

  if not ask(socket, "ask 5".pad_end(64)).starts_with("error 5 ") { panic("a reply went astray") }
}

fn main() {
  program = Env.get("PROGRAM") else panic("PROGRAM isn't set")
  port = settings.port("PORT") else panic("PORT isn't set")
  io.save("plans.json", json.encode(largest_plans()))

  command = exec.any_program(program, ["--listen", "127.0.0.1:{port}", "--plans", "plans.json"])
  :started(server) = exec.start(command, exec.Start { output: :pipe, error: :inherit })
    else panic("the server didn't start")
  if Exec.stream(server, :output)?.next() is none { panic("the server didn't start") }

  :ok(socket) = Udp.connect("127.0.0.1", port) else panic("there's no socket")
  check_largest_plan(socket)
  check_enough_padding(socket)
  check_largest_pattern(socket)
  check_every_detector_stuck(socket)
  check_longest_coordinated_green(socket)
  check_longest_wait(socket)
  check_longest_push(socket)
  check_push_past_limit(socket)
  check_longest_missed_walk(socket)
  check_largest_skip(socket)
  check_largest_soonest_start(socket)
  check_largest_nonsense(socket)
  check_rude_testers(socket, port)
  if exec.stop(server, :term, 10s) is not :exited(0) { panic("the server didn't stop cleanly") }
}
