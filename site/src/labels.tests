fn labels_of(list: Str) -> Text {
  titles = list.split(',').list().map(title => Text(title))
  titles.map(title => Text(without_ending(title, common_ending(titles)))).join(",")
}

test labels_of {
  "A | X,B | X,C"                 => "A,B,C"
  "A | X,B | X,C | Y,D"           => "A | X,B | X,C | Y,D"
  "A | X | Y,B | X | Z,C | X | W" => "A | X | Y,B | X | Z,C | X | W"
  "A | X | X,B | X,X,C|X,D | X"   => "A | X,B,X,C|X,D"
  "A | X,,"                       => "A,,"
  ""                              => ""
}
