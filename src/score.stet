// How bad a lane is, so that two changes to it can be compared. Lower is better.
import ./survey { Survey }

// The longest reverse matters most. If two stretches are equally bad, no one change shortens it, so
// next comes how many meetings are that bad, and then all the backing up together.
pub data Score { longest: Size = 0, count_of_longest: Size = 0, total: Size = 0 }

Score is Ordered

pub fn Score.add(edit self, reverse: Size) {
  if reverse == 0 { return }
  if reverse > @longest { (@longest, @count_of_longest) = (reverse, 0) }
  if reverse == @longest { @count_of_longest += 1 }
  @total += reverse
}

pub fn Score.of_survey(survey: Survey) -> Score {
  var score = Score {}
  for meeting in survey.meetings { score.add(meeting.outcome.reverse) }
  score
}
