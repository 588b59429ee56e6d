// What one witness can answer about histories other than its own.
import ./log { Answer, Checkpoint, History, Question }

// The three ways in which a witness comes to know of another history.
pub type Fact =
  // Another witness's answer. It's kept after it's used. It narrows a stale copy of a proof at
  // once, and it lets others finish the same bisection after the witness who gave it has left.
  | answer(Answer)
  // The entries that the far side of a bisection is known to begin with. A bisection that starts
  // after agreed entries never asks about them, so these stand in for the answers that it skipped.
  | start(whole: Checkpoint, entries: History)
  // A history that the log showed the witness, and that contradicts its own. It may be the only one
  // left who can answer about it.
  | rival(History)

pub type Answers {
  collected: Map<Question, Answer> = Map(),
  starts: Map<Checkpoint, History> = Map(),
  rivals: List<History> = [],
  pub readonly revision: Int = 0,  // goes up whenever there may be more that it can answer
}
  claim every question, answer in @collected { answer.question == question }
  claim every whole, start in @starts { start.head.is_prefix_of(whole) }

pub fn Answers.new() -> Answers { Answers {} }

pub fn Answers.look_up(self, question: Question) -> Answer? {
  claim if result is some(found) { found.question == question }

  @collected.get(question)
    else @starts.get(question.whole)?.answer_as_start(question)
    else @rivals.first_where(rival => rival.has(question.whole))?.answer(question)
}

// This is the only way in, so nothing is learned without a new revision.
pub fn Answers.add(edit self, fact: Fact) {
  proved require fact is not :start(whole, entries) or entries.head.is_prefix_of(whole)

  claim @revision > old @revision or identical(self, old self)

  match fact {
    :answer(answer) => {
      @collected[answer.question] = answer

      // A prefix that's long enough begins with the same entries as its whole.
      if @starts.get(answer.question.whole) is some(entries)
          and entries.head.length <= answer.prefix.length
          and @is_longer_start(answer.prefix, entries) {
        @starts[answer.prefix] = entries
      }
    }
    :start(whole, entries) => {
      if not @is_longer_start(whole, entries) { return }
      @starts[whole] = entries
    }
    :rival(history) => {
      if @rivals.any(rival => rival.has(history.head)) { return }
      @rivals.retain(rival => not history.has(rival.head))
      @rivals.push(history)
    }
  }

  @revision += 1
}

// Whether these are more entries than `whole` is already known to begin with.
fn Answers.is_longer_start(self, whole: Checkpoint, entries: History) -> Bool {
  entries.head.length > (@starts.get(whole)?.head.length else 0)
}
