// What takes a fire's place in the list when a draft replaces it.
import ./fire { Fire }
import ./name { Name }
import ./saved_fire { SavedFire }

// A twin is another of the player's fires that's the same as the draft.
pub type Obstacle = gone | twin(name: Name) | not_stored

// `draft` has been lit. With no `name`, the fire keeps whatever name it has by then.
pub data Replacement { former: Fire, draft: Fire, name: Name? }

pub fn Replacement.is_renaming(self) -> Bool { @draft.code == @former.code }

pub fn Replacement.successor(self, all: [SavedFire]) -> SavedFire {
  spec is_listed = any saved in all { saved.fire.code == @former.code }
  spec has_twin = any saved in all {
    saved.fire.code == @draft.code and saved.fire.code != @former.code
  }

  claim succeeds == (is_listed and not has_twin)

  // It's the draft, and it stands just where the old fire stood among the others.
  claim if succeeds {
    any listed in all {
      listed.fire.code == @former.code
        and result.fire == Fire { ..@draft, name: @name else listed.fire.name }
        and every other in all {
          other.fire.code == @former.code
            or ((result.place() < other.place()) == (listed.place() < other.place())
              and (other.place() < result.place()) == (other.place() < listed.place()))
        }
    }
  }

  // Storing it can't write over any other fire.
  claim if succeeds {
    every other in all {
      other.fire.code == @former.code or other.fire.code != result.fire.code
    }
  }

  listed = all.first_where(saved => saved.fire.code == @former.code) else fail Obstacle.gone
  if not @is_renaming() and all.first_where(saved => saved.fire.code == @draft.code) is some(twin) {
    fail Obstacle.twin(twin.fire.name)
  }

  is_tied = all.any(saved => saved.number == listed.number and saved.fire.code != @former.code)
  SavedFire {
    number: listed.number,
    fire: Fire { ..@draft, name: @name else listed.fire.name },
    listed_as: if is_tied { listed.place().1 } else { none },
  }
}
