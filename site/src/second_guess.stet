// The report's two searches, each of which plays the evening out many times. They're built as Wasm,
// which is four times as fast.
import ./rules/advice { Advice }
import ./rules/hindsight { Scores }
import ./rules/sitting { Journal, Sitting }

export fn worths(journal: Journal) -> List<Scores> { hindsight.worths(replayed(journal)) }
export fn better_call(journal: Journal) -> Advice? { advice.better_call(replayed(journal)) }

// A sitting can't be passed to Wasm, but its journal can.
fn replayed(journal: Journal) -> Sitting {
  sitting.replay(journal) else panic("a journal played differently the second time")
}
