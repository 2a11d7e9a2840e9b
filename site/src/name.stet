// What a fire may be called.
import unicode

const longest_name = 30
pub const most_code_points = 500
pub const default_name = "My fire"

// One character can have any number of accents, and a browser takes minutes to lay out too many.
pub type Name = Text where it.char_count() <= most_code_points

pub fn tidy_name(typed: Str) -> Name {
  name = unicode.trim(unicode.first_graphemes(unicode.trim(typed), longest_name))
  if name.is_empty() { default_name } else { Name.of(name) else default_name }
}

fn is_within_limits(text: Str) -> Bool {
  Name.of(text) is not none and unicode.grapheme_count(unicode.trim(text)) <= longest_name
}

// What has just been typed or pasted, between the parts of the old name that it left alone.
pub data Edit { before: Text, entered: Text, after: Text }

// `caret` is where the edit left off in `typed`, without which "aa" could be "a" edited at either
// end.
pub fn Edit.new(name: Str, typed: Str, caret: Int) -> Edit {
  var after = typed[caret..]
  while not name.ends_with(after) { after = after[unicode.first_graphemes(after, 1).size..] }

  start = typed[..typed.size - after.size]
  var before = name[..name.size - after.size]
  while not start.starts_with(before) {
    before = before[..unicode.grapheme_start(before, before.size - 1)]
  }

  Edit { before, entered: start[before.size..], after }
}

pub fn Edit.text(self) -> Text { @before + @entered + @after }

// Keeps as many whole characters of what was entered as there's room for.
pub fn Edit.cut_short(self) -> Edit {
  claim result.before == @before and result.after == @after and @entered.starts_with(result.entered)

  if is_within_limits(@text()) { return self }
  var kept = ""
  for character in unicode.graphemes(@entered) {
    if not is_within_limits(@before + kept + character + @after) { break }
    kept.add(character)
  }

  Edit { ..self, entered: kept }
}

// Whether this goes on with a character that `cut` had no room for, as an accent follows its
// letter. It would otherwise land on the character before.
pub fn Edit.continues(self, cut: Edit) -> Bool {
  @before == cut.before + cut.entered
    and @after == cut.after
    and unicode.grapheme_start(@before + @entered, @before.size) < @before.size
}
