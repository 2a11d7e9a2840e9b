// The scores that the browser keeps, and what they come to over the night.
import storage
import ./attempt { Attempt }
import ./fire { Fire }
import ./night { night_fires }
import ./scores { Scores, most_stars }

live saved_scores = storage.slot("scores", Scores(), from_text: Scores.read)
pub live scores = @saved_scores.value

pub const stars_in_night = night_fires.size * most_stars
pub live stars_earned = night_fires.sum(fire => @scores.stars(fire))

// An index of the night's fires, or none once they've all been won.
pub live first_unwon = @scores.first_unwon(night_fires)

pub live fire_to_start_on = night_fires[@first_unwon else 0]

pub fn record(won: Attempt) { @saved_scores.change(it => it.record(won)) }

pub fn forget(fire: Fire) {
  if @scores.best.has(fire.id()) { @saved_scores.change(it => it.forget(fire)) }
}
