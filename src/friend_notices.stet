// What a family is told when a child whom they've approved gets a new nickname or age group.
