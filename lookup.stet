// Looks things up by position, in the lists that the report on what's out of reach is made from.

pub fn item_at<T>(items: [T], position: Int) -> edit T {
  items.get(position) else panic("a position comes from the list that it's used in")
}

pub fn id_of(position: Int) -> u32 {
  u32.of(position) else panic("there are fewer than 2^32 sets and destinations")
}
