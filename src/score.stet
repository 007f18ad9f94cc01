// Adding up who is carrying the most.
import ./entry { Entry }

// `unsettled` is what they've claimed that doesn't count yet. Equal totals share a place.
pub data Score { child: Text, minutes: Int, unsettled: Int, place: Int }

pub fn earned_by(child: Str, entries: [Entry]) -> Int {
  entries.sum(it => if it.child() == child { it.earned() else 0 } else { 0 })
}

fn unsettled_for(child: Str, entries: [Entry]) -> Int {
  entries.sum(it => match it {
    :claimed(handed_in) if handed_in.child == child and it.earned() is none => handed_in.minutes
    else => 0
  })
}

// Gives each child's score, highest first. Those who are level stay in the order they were given.
pub fn rank(children: [Text], entries: [Entry]) -> List<Score> {
  claim result.size == children.size
  claim every child in children {
    any score in result { score.child == child }
  }

  claim every score in result { score.minutes == earned_by(score.child, entries) }
  claim every i in 1..result.size { result[i - 1].minutes >= result[i].minutes }

  // Nobody is shown in first place while a sibling has earned more, and nobody is denied it.
  claim every score in result {
    (score.place == 1) == every other in children { earned_by(other, entries) <= score.minutes }
  }

  var scores = children.map(child => score_of(child, children, entries))
  scores.sort_by(score => -score.minutes)
  scores
}

fn score_of(child: Str, children: [Text], entries: [Entry]) -> Score {
  minutes = earned_by(child, entries)
  ahead = children.count(other => earned_by(other, entries) > minutes)
  Score { child, minutes, unsettled: unsettled_for(child, entries), place: ahead + 1 }
}
