// Turns one datagram into its reply.
import ./plan { Plans, is_name }

// Returns none for a datagram that isn't a request. No reply is one, so two servers can't be made
// to answer each other forever.
pub fn respond(plans: Plans, datagram: [u8]) -> Text? {
  words = (try datagram.utf8()).words().list()
  ["ask", id, ..] = words[..] else return none
  if not is_name(id) { return none }
  name = words.get(2) else return "error {id} name the intersection\n"
  if plans.find(name) is none { return "error {id} there's no plan for that intersection\n" }
  "ok {id}\n"
}
