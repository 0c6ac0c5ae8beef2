// What a command was asked for, before any of its numbers have been looked up in the roads.

pub type Request =
  | route(from: Int, to: Int)
  | batch(trips: List<u8>)
  | assign(fleet: List<u8>, calls: List<u8>)
