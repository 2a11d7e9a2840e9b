// What the kettle needs: two level supports over live embers.
import ./heap { Heap, Poke, has_worn_down }
import ./section { Column, Section }

// The kettle comes straight down, with a foot in each of these columns.
pub data Kettle { left: Column, right: Column } where left + 2 <= right

// The section that something lowered into this column would meet first.
pub fn top_of(sections: [Section], column: Int) -> Section? {
  claim if result is some(top) {
    top.column == column and sections.has(top) and is_uncovered(sections, top)
  }

  claim (result is none)
    == every section in sections { section.stage == :ash or section.column != column }

  var top: Section? = none
  for section in sections {
    if section.column != column or section.is_ash() { continue }
    if top is some(found) and found.row >= section.row { continue }
    top = section
  }

  top
}

// The parts of a good rest, which the page lists one by one.
pub data Fit { has_wood: Bool, is_level: Bool, has_embers: Bool }

pub fn Fit.is_rest(self) -> Bool { @has_wood and @is_level and @has_embers }

pub fn Kettle.fit(self, heap: Heap) -> Fit {
  claim result.is_rest() == has_rest(heap.sections, self)

  // Each line of the checklist is right by itself. None is met while a foot is over bare ground.
  claim result.has_wood
    == ((any a in heap.sections { is_support(heap.sections, a, @left) })
      and (any b in heap.sections { is_support(heap.sections, b, @right) }))
  claim if top_of(heap.sections, @left) is some(a) and top_of(heap.sections, @right) is some(b) {
    result.is_level == (a.row == b.row)
      and result.has_embers == has_dip(heap.sections, self, min(a.row, b.row))
  } else {
    not result.is_level and not result.has_embers
  }

  left = top_of(heap.sections, @left)
  right = top_of(heap.sections, @right)
  (some(a), some(b)) = (left, right)
    else return Fit { has_wood: false, is_level: false, has_embers: false }
  Fit {
    has_wood: a.is_wood() and b.is_wood(),
    is_level: a.row == b.row,
    has_embers: @has_glowing_dip(heap.sections, min(a.row, b.row)),
  }
}

fn Kettle.has_glowing_dip(self, sections: [Section], rim: Int) -> Bool {
  sections.all(section => section.is_ash() or not @spans(section) or section.row < rim)
    and sections.any(
      section => section.is_ember()
        and @spans(section)
        and top_of(sections, section.column) == section
    )
}

fn Kettle.spans(self, section: Section) -> Bool { @left < section.column < @right }

spec fn is_uncovered(sections: [Section], section: Section) -> Bool {
  section.stage != :ash and every other in sections {
    other.stage == :ash or other.column != section.column or other.row <= section.row
  }
}

// Each foot meets unburnt wood, in the same row, and there's a dip between them.
pub spec fn has_rest(sections: [Section], kettle: Kettle) -> Bool {
  any a in sections {
    is_support(sections, a, kettle.left)
      and (any b in sections { is_support(sections, b, kettle.right) and b.row == a.row })
      and has_dip(sections, kettle, a.row)
  }
}

// All that's between the feet lies lower than the rim, and includes an ember with nothing on top.
spec fn has_dip(sections: [Section], kettle: Kettle, rim: Int) -> Bool {
  (every other in sections {
    other.stage == :ash or not (kettle.left < other.column < kettle.right) or other.row < rim
  })
    and any ember in sections {
      (ember.stage == :blazing or ember.stage == :fading)
        and kettle.left < ember.column < kettle.right
        and is_uncovered(sections, ember)
    }
}

spec fn is_support(sections: [Section], section: Section, column: Int) -> Bool {
  section.stage == :wood and section.column == column and is_uncovered(sections, section)
}

// The ways in which a fire is plainly past saving. One that's none of these may still be.
pub type Ruin = gone_out | burnt_flat

pub fn ruin_of(heap: Heap) -> Ruin? {
  claim (result is not none) == is_ruined(heap.sections)
  claim (result == :gone_out) == has_gone_out(heap.sections)

  sections = heap.sections
  if not sections.any(section => section.is_ember()) { return :gone_out }
  first = sections.find_where(is_raised_wood)
  if first == sections.find_last_where(is_raised_wood) { :burnt_flat } else { none }
}

// Wood that's on the ground is too low to have an ember under it.
fn is_raised_wood(section: Section) -> Bool { section.is_wood() and section.row > 0 }

pub spec fn is_ruined(sections: [Section]) -> Bool {
  has_gone_out(sections) or has_burnt_flat(sections)
}

pub spec fn has_gone_out(sections: [Section]) -> Bool {
  every section in sections { section.stage == :wood or section.stage == :ash }
}

// There are no two sections of wood that are both off the ground.
pub spec fn has_burnt_flat(sections: [Section]) -> Bool {
  every i, a in sections {
    every j, b in sections {
      i == j or a.stage != :wood or b.stage != :wood or a.row == 0 or b.row == 0
    }
  }
}

// Nobody is told to give up on a fire that could still be won: a ruined heap is no rest for any
// kettle, and it's still ruined after any poke.
pub proof fn ruin_is_final(heap: Heap, kettle: Kettle, poke: Poke) {
  require is_ruined(heap.sections)
  claim not has_rest(heap.sections, kettle)
  claim if heap.poked(poke) is some(turn) { is_ruined(turn.after.sections) }

  if heap.poked(poke) is some(turn) {
    if has_gone_out(heap.sections) {
      prove has_gone_out(turn.landed)
      prove has_gone_out(turn.after.sections)
    } else {
      wear_mends_nothing(heap.sections, turn.after.sections)
    }
  }
}

proof fn wear_mends_nothing(before: [Section], after: [Section]) {
  require has_worn_down(before, after)
  claim if has_burnt_flat(before) { has_burnt_flat(after) }
}
