// The best score on each evening, which is kept in the browser.
import json { Json }
import storage
import ./rules/evening { Evening }
import ./rules/review
import ./shift

data BestScores { by_evening: Map<Text, Int> = Map() }
BestScores is Json

live best_scores = storage.slot("best-scores", BestScores {})

pub fn best(played: Evening) -> Int? { @best_scores.value.by_evening.get(played.name) }

// New guests make an easier or a harder evening, so only the usual ones count.
task keep_best {
  run while shift.service.is_over() and shift.seed == shift.tonight.seed

  score = review.mean_score(review.reviews(shift.service)) else return
  name: Text = shift.tonight.name
  @best_scores.change(it => it.by_evening[name] = max(score, it.by_evening.get(name) else 0))
}
