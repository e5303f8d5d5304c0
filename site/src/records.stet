// The best score on each evening, which is kept in the browser.
import storage
import ./rules/evening { Evening }
import ./rules/review
import ./shift

live best_scores = storage.slot("best-scores", Map<Text, Int>())

pub fn best(played: Evening) -> Int? { @best_scores.value.get(played.name) }

// New guests make an easier or a harder evening, so only the usual ones count.
task keep_best {
  run while shift.service.is_over() and shift.seed == shift.tonight.seed

  score = review.mean_score(review.reviews(shift.service)) else return
  name: Text = shift.tonight.name
  @best_scores.change(scores => scores[name] = max(score, scores.get(name) else 0))
}
