// What a guardian picks to describe a child. The club keeps no photo and no date of birth.

pub table Animal | emoji: Str {
  fox            | "🦊"
  panda          | "🐼"
  frog           | "🐸"
  tiger          | "🐯"
  koala          | "🐨"
  owl            | "🦉"
  rabbit         | "🐰"
  octopus        | "🐙"
  penguin        | "🐧"
  unicorn        | "🦄"
  turtle         | "🐢"
  bee            | "🐝"
}

pub table AgeGroup | label: Str {
  four_to_six      | "4 to 6"
  seven_to_nine    | "7 to 9"
  ten_to_twelve    | "10 to 12"
  teen             | "13 and up"
}
