// Runs the built server on real sockets, with the largest plan and the largest datagrams.
import exec
import io
import net
import settings
import tasks

const max_udp_size = 65_507

fn name(prefix: Str) -> Text { prefix.pad_end(32, '_') }

fn largest_phase(at: Int) -> Text {
  crosswalk = `"service": "on_call", "crosswalk": {"walk": 3600, "clearance": 3600}`
  movements = List.filled_by(8, index => "\{\"name\": \"{name("m{at}-{index}")}\", {crosswalk}}")
  times =
    ["min_green", "extension", "max_green", "yellow", "red_clearance"].map(key => "\"{key}\": 3600")
  "\{\"name\": \"{name("p{at}")}\", {times.join(", ")}, \"movements\": [{movements.join(", ")}]}"
}

// Sixteen of these fill the longest cycle. The first movement is on recall.
fn coordinated_phase(at: Int) -> Text {
  largest_phase(at)
    .replace(`"walk": 3600, "clearance": 3600`, `"walk": 100, "clearance": 100`)
    .replace(`"min_green": 3600`, `"min_green": 100`)
    .replace(`"yellow": 3600, "red_clearance": 3600`, `"yellow": 5, "red_clearance": 5`)
    .replace("{name("m0-0")}\", \"service\": \"on_call", "{name("m0-0")}\", \"service\": \"recall")
}

// Any of this phase's movements can be stuck.
fn vehicle_phase(at: Int) -> Text {
  largest_phase(at)
    .replace(`, "crosswalk": {"walk": 3600, "clearance": 3600}`, "")
    .replace(`"min_green": 3600`, `"min_green": 1`)
}

fn largest_pattern(at: Int) -> Text {
  splits = List.filled_by(16, phase => "\"{name("p{phase}")}\": 225").join(", ")
  times = "\"cycle\": 3600, \"coordinated\": \"{name("p0")}\", \"splits\": \{{splits}}"
  "\{\"name\": \"{name("t{at}")}\", {times}}"
}

fn largest_plans() -> Text {
  phases = List.filled_by(16, at => largest_phase(at)).join(", ")
  coordinated = List.filled_by(16, at => coordinated_phase(at)).join(", ")
  patterns = List.filled_by(16, at => largest_pattern(at)).join(", ")
  big = "\{\"name\": \"big\", \"phases\": [{phases}]}"
  timed = "\{\"name\": \"timed\", \"phases\": [{coordinated}], \"patterns\": [{patterns}]}"
  recalled = timed.replace("timed", "recalled").replace("on_call", "recall")
  vehicles = List.filled_by(16, at => vehicle_phase(at)).join(", ")
  cars = "\{\"name\": \"cars\", \"phases\": [{vehicles}]}"
  "\{\"intersections\": [{big}, {timed}, {recalled}, {cars}]}"
}

// Every movement has the largest call, as the first phase turns yellow.
fn largest_request() -> Text {
  calls = List.filled_by(128, at => "{name("m{at / 8}-{at % 8}")}:9999")
  "ask 1 big phase={name("p0")} interval=yellow elapsed=0 calls={calls.join(",")}"
}

fn send(socket: net.Socket, datagram: Str) {
  if Udp.write(socket, datagram) is not :sent { panic("a datagram couldn't be sent") }
}

fn ask(socket: net.Socket, request: Str) -> Text {
  send(socket, request)
  var reply = List<u8>()
  :ok(_, _) = tasks.limit_waits(10s, () => Udp.receive(socket, edit reply, max_udp_size))
    else panic("there was no reply")
  reply.utf8_lossy()
}

fn check_largest_plan(socket: net.Socket) {
  request = largest_request()
  ["pad", "1", digits] =
    ask(socket, request).words().list()[..] else panic("no padding was asked for")
  size = digits.parse_digits(10) else panic("the padding isn't a number")
  reply = ask(socket, request.pad_end(size))
  lines = reply.lines()
  if lines.size != 130 { panic("the reply has {lines.size} lines") }

  // That's 7,200 seconds of clearance, and then 15 turns of 14,400.
  wait = "waits earliest=223200.0 likely=223200.0 latest=223200.0 because={name("p1")}"
  if lines[2] != "movement {name("m0-0")} {wait}" { panic("wrong forecast: {lines[2]}") }
  for _ in 0..200 {
    if ask(socket, request.pad_end(max_udp_size)) != reply { panic("the reply changed") }
  }
}

// README.md says that 6,000 bytes is enough for any plan.
fn check_enough_padding(socket: net.Socket) {
  id = name("id")
  reply = ask(socket, largest_request().replace("ask 1", "ask {id}").pad_end(6000))
  if not reply.starts_with("ok {id}\n") { panic("6,000 bytes wasn't enough: {reply}") }
}

// These reach the socket's own error paths, which no proof covers.
fn check_rude_testers(socket: net.Socket, port: net.Port) {
  send(socket, "")
  for _ in 0..20 {
    :ok(gone) = Udp.connect("127.0.0.1", port) else panic("there's no socket")
    send(gone, "ask 4".pad_end(64))
    Udp.close(gone)
  }

  if not ask(socket, "ask 5".pad_end(64)).starts_with("error 5 ") { panic("a reply went astray") }
}

// The limit is 16 turns of 14,400 seconds, and a yellow and red of 7,200.
fn check_longest_wait(socket: net.Socket) {
  at_limit = ask(socket, "{largest_request()} waited=237600".pad_end(max_udp_size))
  if not at_limit.starts_with("ok 1\n") { panic("a wait of exactly the limit was refused") }
  reply = ask(socket, "{largest_request()} waited=1000000000".pad_end(max_udp_size))
  if reply != "error 1 a call should have been served at least 999762400.0 seconds ago\n" {
    panic("wrong reply to the longest wait: {reply}")
  }
}

// Every crosswalk of the resting phase is listed in each field, and the last is the most overdue.
fn check_longest_push(socket: net.Socket) {
  crosswalks = List.filled_by(8, at => name("m0-{at}"))
  calls = crosswalks.map(crosswalk => "{crosswalk}:9999").join(",")
  walks = List.filled_by(8, at => "{crosswalks[at]}:{999_999_993 + at}").join(",")
  pushes = crosswalks.map(crosswalk => "{crosswalk}:1000000000").join(",")
  fields = "elapsed=1000000000 calls={calls} walking={walks} pushed={pushes}"
  reply = ask(socket, "ask 6 big phase={name("p0")} {fields}".pad_end(max_udp_size))
  delay = "at least 999992800.0 seconds ago"
  if reply != "error 6 crosswalk {crosswalks[7]} should have had its walk {delay}\n" {
    panic("wrong reply to the longest push: {reply}")
  }
}

// Every crosswalk of a clearing phase is past the limit, and the last is the most overdue.
fn check_push_past_limit(socket: net.Socket) {
  pushes = List.filled_by(8, at => "{name("m0-{at}")}:{999_999_993 + at}").join(",")
  reply = ask(socket, "{largest_request()} pushed={pushes}".pad_end(max_udp_size))
  delay = "at least 999762400.0 seconds ago"
  if reply != "error 1 crosswalk {name("m0-7")} should have had its walk {delay}\n" {
    panic("wrong reply to a push past the limit: {reply}")
  }
}

fn check_longest_missed_walk(socket: net.Socket) {
  request = "ask 7 timed phase={name("p0")} elapsed=1000000000 walking=none"
  reply = ask(socket, request.pad_end(max_udp_size))
  delay = "at least 1000000000.0 seconds ago"
  if reply != "error 7 crosswalk {name("m0-0")} should have had its walk {delay}\n" {
    panic("wrong reply to the longest missed walk: {reply}")
  }
}

fn check_largest_skip(socket: net.Socket) {
  reply = ask(socket, "{largest_request()} next={name("p0")}".pad_end(max_udp_size))
  if reply != "error 1 phase {name("p1")} should not have been skipped\n" {
    panic("wrong reply to skipping every phase: {reply}")
  }
}

fn check_largest_pattern(socket: net.Socket) {
  request = "{largest_request().replace("big", "timed")} pattern={name("t15")} clock=0"
  reply = ask(socket, request.pad_end(6000))

  // That's 10 seconds of clearance, and then 15 turns of 210, or at the latest of a whole split.
  wait = "waits earliest=3160.0 likely=3160.0 latest=3385.0 because={name("p1")}"
  if reply.lines().get(2) != "movement {name("m0-0")} {wait}" { panic("wrong forecast: {reply}") }
  for _ in 0..200 {
    if ask(socket, request.pad_end(max_udp_size)) != reply { panic("the reply changed") }
  }

  // This green has been passing yield points for as long as a request can say.
  stuck = request.replace("yellow elapsed=0", "green elapsed=1000000000 waited=1000000000")
  late = ask(socket, "{stuck} walking=none".pad_end(max_udp_size))
  if not late.ends_with(" green should have ended at least 999997200.0 seconds ago\n") {
    panic("wrong reply to the longest coordinated green: {late}")
  }
}

// Every phase is on recall, so the last waits for 10 seconds of clearance and 14 turns of 110.
fn check_largest_soonest_start(socket: net.Socket) {
  request = largest_request()
    .replace("big phase={name("p0")}", "recalled pattern={name("t15")} phase={name("p15")}")
  in_step = ask(socket, "{request} clock=1650".pad_end(max_udp_size))
  if not in_step.starts_with("ok 1\n") { panic("a whole minimum green was refused: {in_step}") }
  reply = ask(socket, "{request} clock=1649.9".pad_end(max_udp_size))
  if reply != "error 1 phase {name("p15")} is out of step with pattern {name("t15")}\n" {
    panic("wrong reply to a green that was cut short: {reply}")
  }
}

fn check_every_detector_stuck(socket: net.Socket) {
  movements = List.filled_by(128, at => name("m{at / 8}-{at % 8}"))
  request = "{largest_request().replace("big", "cars")} stuck={movements.join(",")}"
  reply = ask(socket, request)

  // That's 7,200 seconds of clearance, and then 15 turns of 10,800.
  wait = "waits earliest=169200.0 likely=169200.0 latest=169200.0 because={name("p1")}"
  if reply.lines().get(2) != "movement {name("m0-0")} {wait}" { panic("wrong forecast: {reply}") }
  for _ in 0..200 {
    if ask(socket, request.pad_end(max_udp_size)) != reply { panic("the reply changed") }
  }
}

fn check_largest_nonsense(socket: net.Socket) {
  start = "ask 2 big phase={name("p0")} interval=red elapsed="
  for request in [
    start.pad_end(max_udp_size, '9'),
    "{start}0 calls=".pad_end(max_udp_size, ','),
    "{start}0 pushed=".pad_end(max_udp_size, ','),
    "{start}0 stuck=".pad_end(max_udp_size, ','),
    "{start}0{" x".repeat(32_000)}",
  ] {
    if not ask(socket, request).starts_with("error 2 ") { panic("nonsense wasn't refused") }
  }

  send(socket, "\0".repeat(max_udp_size))
  if not ask(socket, "ask 3".pad_end(64)).starts_with("error 3 ") { panic("noise was answered") }
}

fn main() {
  program = Env.get("PROGRAM") else panic("PROGRAM isn't set")
  port = settings.port("PORT") else panic("PORT isn't set")
  io.save("plans.json", largest_plans())

  command = exec.any_program(program, ["--listen", "127.0.0.1:{port}", "--plans", "plans.json"])
  :started(server) = exec.start(command, exec.Start { output: :pipe, error: :inherit })
    else panic("the server didn't start")
  if Exec.stream(server, :output)?.next() is none { panic("the server didn't start") }

  :ok(socket) = Udp.connect("127.0.0.1", port) else panic("there's no socket")
  check_largest_plan(socket)
  check_enough_padding(socket)
  check_longest_wait(socket)
  check_longest_push(socket)
  check_push_past_limit(socket)
  check_longest_missed_walk(socket)
  check_largest_skip(socket)
  check_largest_pattern(socket)
  check_largest_soonest_start(socket)
  check_every_detector_stuck(socket)
  check_largest_nonsense(socket)
  check_rude_testers(socket, port)
  if exec.stop(server, :term, 10s) is not :exited(0) { panic("the server didn't stop cleanly") }
}
