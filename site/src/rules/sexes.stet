// A patient's sex, and whom a value, a handle or a row is for.

pub table Sex | label: Str | alone: Sexes {
  female      | "Female"   | :female
  male        | "Male"     | :male
}

pub table Sexes | label: Str | in_words: Str {
  both          | "Both"     | "both sexes"
  female        | "Female"   | "females"
  male          | "Male"     | "males"
}

pub fn Sex.other(self) -> Sex {
  if self is :female { :male } else { :female }
}

pub table Sexes.has(self, sex: Sex) -> Bool {
  :both   | _       => true
  :female | :female => true
  :male   | :male   => true
  _       | _       => false
}

// As in "male value". What's for both has no word in front.
pub fn Sexes.qualify(self, noun: Str) -> Text {
  if self is :both { noun } else { "{@name} {noun}" }
}

pub fn Sexes.overlaps(self, other: Sexes) -> Bool {
  claim result == any sex: Sex { @has(sex) and other.has(sex) }

  self is :both or other is :both or self == other
}
