// Timetables a school's exams in as few sittings as it can. Exams that share a pupil conflict, and
// a colour is a sitting.

import colouring { Problem }

const sittings: List<Text> = ["Mon am", "Mon pm", "Tue am", "Tue pm", "Wed am", "Wed pm"]

const pupils: List<List<Text>> = [
  ["maths", "physics", "chemistry"],
  ["maths", "music"],
  ["biology", "chemistry", "french"],
  ["art", "french", "history"],
  ["history", "music"],
  ["art", "physics"],
]

fn exam_problem() -> Problem<Text> {
  exams = pupils.flatten()
  var problem = Problem<Text>(exams)
  for exam in exams {
    problem.restrict(exam, List.filled_by(sittings.size, at => Int(at)))
  }

  for taken in pupils {
    for at, exam in taken {
      for earlier in taken[..at] { problem.add_conflict(earlier, exam) }
    }
  }

  // The exam board sets the time for maths, and the studio is only free in the afternoons.
  problem.fix("maths", 0)
  problem.restrict("art", [1, 3, 5])
  problem.restrict("music", [1, 3, 5])
  problem
}

fn main() {
  match exam_problem().solve(budget: 100_000) {
    :coloured(found) => {
      for sitting, name in sittings {
        exams = found.colours.filter((_, colour) => colour == sitting).keys()
        if not exams.is_empty() { Console.print("{name}: {exams.join(", ")}") }
      }

      verdict = if found.is_minimal { "the fewest possible" } else { "though fewer might do" }
      Console.print("That's {found.colour_count} sittings, {verdict}.")
    }
    :not_found => Console.print("No timetable was found, but a bigger budget might find one.")
    :impossible => Console.print("No timetable is possible.")
  }
}
