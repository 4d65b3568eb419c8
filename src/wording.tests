fn said_of(choices: List<Text>, plants: List<Text>) -> Text {
  titles = Titles { choices, plants }
  "{titles.summary()}.{titles.listing()}"
}

test said_of {
  ["A"], []      => "A."
  [], ["B"]      => "B."
  ["A", "B"], [] => "2 of your choices. They are A, B."
  [], ["A", "B"] => "2 growing plants. They are A, B."
  ["A"], ["B"]   => "1 of your choices and 1 growing plant. They are A, B."
}
