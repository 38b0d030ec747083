// What a family has said about their child and a friend.
import ../share/activity { Activity }

// A guardian's answer about one activity. Only `yes` is an approval. The other two differ just in
// whether the app still brings up the question.
pub type Answer = unanswered | yes | no

// A family's noes for a pair are numbered from 1, even one that repeats their answer. This has the
// number of the last for each activity, or 0.
pub data LastNoes { play: Int = 0, build: Int = 0, chat: Int = 0 }

pub data Answers {
  play: Answer = :unanswered,
  build: Answer = :unanswered,
  chat: Answer = :unanswered,
  last_noes: LastNoes = LastNoes {},
}

pub fn Answers.about(self, activity: Activity) -> Answer {
  match activity {
    :play => @play
    :build => @build
    :chat => @chat
  }
}

pub fn Answers.last_no(self, activity: Activity) -> Int {
  match activity {
    :play => @last_noes.play
    :build => @last_noes.build
    :chat => @last_noes.chat
  }
}

// A screen keeps this, so that a yes from it can say which noes it knew of.
pub fn Answers.no_count(self) -> Int {
  claim every activity: Activity { @last_no(activity) <= result }
  claim any activity: Activity { @last_no(activity) == result }

  max(@last_noes.play, max(@last_noes.build, @last_noes.chat))
}

pub fn Answers.set(edit self, activity: Activity, answer: Answer) {
  claim every other: Activity {
    @about(other) == if other == activity { answer } else { (old self).about(other) }
  }

  claim every other: Activity {
    @last_no(other)
      == if other == activity and answer is :no {
        (old self).no_count() + 1
      } else {
        (old self).last_no(other)
      }
  }

  last_no = if answer is :no { @no_count() + 1 } else { @last_no(activity) }
  match activity {
    :play => (@play, @last_noes.play) = (answer, last_no)
    :build => (@build, @last_noes.build) = (answer, last_no)
    :chat => (@chat, @last_noes.chat) = (answer, last_no)
  }
}

pub fn Answers.has_any_yes(self) -> Bool { Activity.all.any(activity => @about(activity) is :yes) }
