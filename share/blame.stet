// Finds the question where the path that someone took parted from the correct one.
import ./tree { Node }

// `depth` is how many questions they had answered correctly before this one. `took` and `needed`
// are the positions of the answer that they gave, and of the one that they should have.
pub data Fork { question_id: Text, depth: Size, took: Int, needed: Int }

// Returns none if the result was right.
pub fn find_fork(root: Node, taken: [Int], correct: [Int]) -> Fork? {
  // Every wrong result is blamed on a question, and no right one is.
  claim if root.has_service_at(taken) and root.has_service_at(correct) {
    (result is none) == (taken == correct)
  }

  // Both paths reach that question by the same answers, and they leave it by different ones.
  claim if result is some(fork) {
    fork.depth < taken.size
      and fork.depth < correct.size
      and taken[..fork.depth] == correct[..fork.depth]
      and root.at(taken[..fork.depth]) is some(:question(blamed))
      and blamed.id == fork.question_id
      and fork.took == taken[fork.depth]
      and fork.needed == correct[fork.depth]
  }

  // Nobody is said to have been misled by a question that they answered correctly.
  claim if result is some(fork) { fork.took != fork.needed }

  depth = shared_length(taken, correct)

  // Neither path can have ended where the other goes on.
  proof passes_through_questions(root, taken, depth)
  proof passes_through_questions(root, correct, depth)

  some(:question(question)) = root.at(taken[..depth]) else return none
  Fork {
    question_id: question.id,
    depth,
    took: try taken.get(depth),
    needed: try correct.get(depth),
  }
}

pub fn shared_length(a: [Int], b: [Int]) -> Size {
  claim result <= a.size and result <= b.size and a[..result] == b[..result]
  claim result == a.size or result == b.size or a[result] != b[result]

  shorter = min(a.size, b.size)
  for i in 0..shorter {
    if a[i] != b[i] { return i }
  }

  shorter
}

// A path only has questions before its service. So one complete path can't be the start of another.
proof fn passes_through_questions(root: Node, route: [Int], depth: Size) {
  claim if root.has_service_at(route) and depth < route.size {
    root.at(route[..depth]) is some(:question(_))
  }

  if 0 < depth < route.size
      and root is :question(question)
      and question.answers.get(route[0]) is some(answer) {
    passes_through_questions(answer.next, route[1..], depth - 1)
  }
}
