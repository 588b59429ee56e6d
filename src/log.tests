import ./samples { forked_at, honest }

test "a label names the history that its last entry was written for" {
  expect "{forked_at(40).checkpoint(0)}" == "nothing"
  expect "{forked_at(40).checkpoint(39)}" == "main@39"
  expect "{forked_at(40).checkpoint(40)}" == "fork40@40"
}

test "only someone who has a checkpoint's history can answer about it" {
  question = Question { whole: forked_at(40).checkpoint(60), length: 20 }
  expect forked_at(40).answer(question)?.prefix == honest().checkpoint(20)
  expect forked_at(40).shortened(59).answer(question) is none
  expect honest().answer(question) is none
  expect forked_at(40).answer(Question { ..question, length: 61 }) is none
}

data NewBranch { base: u8, kept: u8, added: u8 }
type NewBranches = List<NewBranch> where it.size <= 6

test "checkpoints and labels are equal just when the entries are" (new_branches: NewBranches) {
  var histories: List<History> = [History.empty()]
  var entries: List<List<Text>> = [[]]
  for index, new in new_branches {
    base = Int(new.base) % histories.size
    kept = Int(new.kept) % (entries[base].size + 1)
    added = 1 + Int(new.added) % 3
    histories.push(histories[base].branch("h{index}", kept + 1, kept + added))
    entries.push(entries[base][..kept] + List.filled_by(added, at => "entry {at} of h{index}"))
  }

  for a in 0..histories.size {
    for b in 0..histories.size {
      for length in 0..=min(entries[a].size, entries[b].size) {
        is_same = entries[a][..length] == entries[b][..length]
        (left, right) = (histories[a].checkpoint(length), histories[b].checkpoint(length))
        expect (left == right) == is_same
        expect ("{left}" == "{right}") == is_same
        expect histories[a].has(right) == is_same
      }
    }
  }
}
