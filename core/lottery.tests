test "the item with the highest ticket makes way" {
  var lottery = Lottery<Text>.new(2)
  lottery.admit(5.0, "five")
  expect lottery.cutoff() == F64.infinity()
  lottery.admit(-1.0, "minus one")
  expect lottery.cutoff() == 5.0
  lottery.admit(3.0, "three")
  expect lottery.cutoff() == 3.0
  expect lottery.into_items() == ["minus one", "three"]
}

test "no ticket gets in if the capacity is 0" {
  expect Lottery<Text>.new(0).cutoff() == -F64.infinity()
}

type SmallCapacity = Int where 0 <= it <= 8

// Each number is both an item and its ticket.
fn lottery_of(capacity: Size, numbers: [i8]) -> Lottery<i8> {
  var lottery = Lottery<i8>.new(capacity)
  for number in numbers {
    if F64(number) < lottery.cutoff() { lottery.admit(F64(number), number) }
  }

  lottery
}

test "it keeps the start of the sorted list" (capacity: SmallCapacity, numbers: List<i8>) {
  expect lottery_of(capacity, numbers).into_items() == numbers.sorted().first_items(capacity)
}

test "two lotteries make the one of both lists" (
  capacity: SmallCapacity,
  a: List<i8>,
  b: List<i8>,
) {
  var lottery = lottery_of(capacity, a)
  lottery.absorb(lottery_of(capacity, b))
  expect lottery.into_items() == (a + b).sorted().first_items(capacity)
}

test "a new capacity keeps the start of the list, even among equal tickets" (
  numbers: List<u8>,
  capacity: u8,
) {
  distinct_tickets = each(1, 3, 256)
  var lottery = Lottery<Int>.new(numbers.size)
  for item, number in numbers { lottery.admit(F64(Int(number) % distinct_tickets), item) }
  listed = lottery.into_items()
  new_capacity = Int(capacity) % (numbers.size + 2)
  lottery.set_capacity(new_capacity)
  expect lottery.capacity == new_capacity
  expect lottery.into_items() == listed.first_items(new_capacity)
}
