// How many lumps each rover starts with.

pub const full_load = 4

pub type Load = Int where 1 <= it <= full_load
pub data Handicap { pip: Load = full_load, mo: Load = full_load }

// It's written as "3,4", with Pip's lumps first.
pub Handicap is Shown {
  fn text(self) -> Text { "{@pip},{@mo}" }
}

pub Handicap is FromText {
  misfit = "has to be two digits from 1 to 4 with a comma between them, such as 3,4"

  fn read(text: Str) -> Handicap? {
    [pip, ',', mo] = text.bytes else return none
    Handicap { pip: try Load.of(try pip.to_digit(10)), mo: try Load.of(try mo.to_digit(10)) }
  }
}

test "a handicap reads back as it was written" (dust: Handicap) {
  expect Handicap.read("{dust}") == dust
}

test "only a handicap's own spelling is read" (text: Text) {
  expect (Handicap.read(text)?.text() else text) == text
}

expect Handicap.read(each("", "3, 4", " 3,4", "3,4 ", "3 4")) is none
