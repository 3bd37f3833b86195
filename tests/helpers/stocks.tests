// The stock and the kit that the examples of filling and moving start from.
import ../../hashbag { Bag }

pub fn bag(counts: [(Str, Int)]) -> Bag<Text> {
  var made = Bag<Text>.new()
  for (part, count) in counts { made.add(part, count) }
  made
}

pub fn full_stock() -> Bag<Text> { bag([("bolt", 40), ("nut", 10), ("washer", 7)]) }

pub fn usual_kit() -> Bag<Text> { bag([("bolt", 4), ("nut", 3)]) }
