// What follows the # in a link. It holds a plan and nothing else, so it has no say in par.
import codec
import ./plan { Plan }
import ./seal { sealed, unsealed }

pub fn write_link(name: Str, code: Str) -> Text { codec.base64_url(sealed("{name}/{code}")) }

// Returns none unless this is the whole of some plan's link.
pub fn read_link(link: Str) -> Plan? {
  claim if result is some(plan) { write_link(plan.name, plan.code) == link }

  bytes = try codec.from_base64_exact(link, codec.base64_url_safe)
  inside = try unsealed(try bytes.utf8())
  (name, code) = inside.cut_last('/')
  Plan.read(name, try code)
}
