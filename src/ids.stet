// The names by which reports and work orders refer to defects.

pub data DefectId { number: Int } where number >= 1

pub DefectId is Ordered

pub DefectId is Shown, FromText {
  misfit = "must be an id, such as D1"

  fn text(self) -> Text { "D{@number}" }

  // Each id has just one spelling, so D01 isn't one.
  fn read(text: Str) -> DefectId? {
    number = try text.strip_prefix("D")?.to_int()
    if number < 1 or text != "D{number}" { return none }
    DefectId { number }
  }
}

pub const first_id = DefectId { number: 1 }

pub spec fn are_unique(ids: [DefectId]) -> Bool {
  every later in 0..ids.size {
    every earlier in 0..later { ids[earlier] != ids[later] }
  }
}

pub data OutOfIds {}

pub OutOfIds is Shown {
  fn text(self) -> Text {
    "the previous report's ids are too high for another to follow them"
  }
}

pub fn DefectId.next(self) -> DefectId fails OutOfIds {
  DefectId { number: @number.checked_add(1) else fail OutOfIds {} }
}
