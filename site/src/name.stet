// What a fire may be called.
import unicode

pub const longest_name = 30
pub const most_code_points = 500
pub const default_name = "My fire"

// One character can have any number of accents, and a browser takes minutes to lay out too many.
pub type Name = Text where it.char_count() <= most_code_points

pub fn tidy_name(typed: Str) -> Name {
  name = unicode.trim(unicode.first_graphemes(unicode.trim(typed), longest_name))
  if name.is_empty() { default_name } else { Name.of(name) else default_name }
}
