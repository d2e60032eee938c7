type Step = push(u8) | pop

test "entries come out lowest first, in whatever order they went in" (steps: List<Step>) {
  var queue = ReadyQueue(), sorted = List<Ready>()
  for step in steps {
    match step {
      :push(admission_number) => {
        entry = Ready { admission_number, slot: 255 - admission_number }
        queue.push(entry)
        sorted.push(entry)
        sorted.sort_by(each => -each.admission_number)
      }
      :pop => expect queue.pop() == sorted.pop()
    }
  }

  expect queue.unordered().sorted_by(each => -each.admission_number) == sorted
  while sorted.pop() is some(entry) { expect queue.pop() == entry }
  expect queue.pop() is none
}
