// What a polling place is equipped with, and the lines that form there.

// A language is named by its position in the precinct's list.
pub type Line = check_in | voting | language(Size)

// A station serves one voter at a time: it's a desk, a booth or an interpreter. The
// interpreters are counted for each of the precinct's languages, by position.
pub data Setup { desks: Size, booths: Size, interpreters: List<Size> }

pub fn Setup.empty(language_count: Size) -> Setup {
  Setup { desks: 0, booths: 0, interpreters: List.filled(language_count, 0) }
}

pub fn Setup.is_open(self) -> Bool { @desks > 0 and @booths > 0 }

pub fn Setup.stations(self, line: Line) -> Size {
  match line {
    :check_in => @desks
    :voting => @booths
    :language(language) => @interpreters[language]
  }
}

// Returns the setup with one more station for each of these lines.
pub fn Setup.extended(self, lines: [Line]) -> Setup {
  claim result.desks == @desks + lines.count(line => line is :check_in)
  claim result.booths == @booths + lines.count(line => line is :voting)

  var setup = copy self
  for line in lines {
    match line {
      :check_in => setup.desks += 1
      :voting => setup.booths += 1
      :language(language) => setup.interpreters[language] += 1
    }
  }

  setup
}

expect Setup.empty(2).extended([:voting, :language(1), :check_in, :voting])
  == Setup { desks: 1, booths: 2, interpreters: [0, 1] }
