// What a family has said about their child and a friend.
import ../share/activity { Activity }

// A guardian's answer about one activity. Only `yes` is an approval. The other two differ just in
// whether the app still brings up the question.
pub type Answer = unanswered | yes | no

pub data Answers {
  play: Answer = :unanswered,
  build: Answer = :unanswered,
  chat: Answer = :unanswered,
}

pub fn Answers.about(self, activity: Activity) -> Answer {
  match activity {
    :play => @play
    :build => @build
    :chat => @chat
  }
}

pub fn Answers.set(edit self, activity: Activity, answer: Answer) {
  claim every other: Activity {
    @about(other) == if other == activity { answer } else { (old self).about(other) }
  }

  match activity {
    :play => @play = answer
    :build => @build = answer
    :chat => @chat = answer
  }
}

pub fn Answers.has_any_yes(self) -> Bool { Activity.all.any(activity => @about(activity) is :yes) }
