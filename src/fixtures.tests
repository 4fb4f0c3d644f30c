// Sample values that the tests share.
import ./stretch { Stretch }
import ./units { Position }

pub fn between(from: Position, to: Position) -> Stretch { Stretch { from, to } }
