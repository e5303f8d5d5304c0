// The best score on each evening, which is kept in the browser.
import json { Json }
import storage
import ./rules/evening { Evening }
import ./rules/review
import ./shift

data BestScores { by_evening: Map<Text, Int> = Map() }
BestScores is Json

live best_scores = storage.slot("best-scores", BestScores {})

pub fn best(played: Evening) -> Int? { @best_scores.value.by_evening.get(played.name) }

// New guests make an easier or a harder evening, so only the usual ones count. A retake has the
// benefit of hindsight, so it never does.
task keep_best {
  run while shift.service.is_over()
    and shift.seed == shift.tonight.seed
    and not shift.played.is_retake()

  score = review.mean_score(review.reviews(shift.service)) else return
  name: Text = shift.tonight.name
  @best_scores.change(it => it.by_evening[name] = max(score, it.by_evening.get(name) else 0))
}
