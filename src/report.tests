test list_weeks {
  [0]                    => "today"
  [4]                    => "in week 4"
  [0, 1]                 => "today and in week 1"
  [2, 3]                 => "in weeks 2-3"
  [0, 1, 2, 3, 7, 9, 10] => "today and in weeks 1-3, 7, 9-10"
}
