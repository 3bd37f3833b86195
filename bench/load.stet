// Two jobs that stand for the package's callers: comparing word bags, and checking inventories.
//
// It takes the number of rounds, and perhaps one job's name. It prints the answers, and logs the
// time that each part took in its quickest round.
import hashbag { Bag }
import random

const vocabulary_size = 250_000
const document_count = 1000
const words_per_document = 2000
const pair_count = 20_000

const part_count = 1_000_000
const order_count = 100_000
const parts_per_order = 20

type Stopwatch { quickest: Map<Text, Duration> = Map(), last: MonotonicTime }

fn Stopwatch.restart(edit self) { @last = Clock.monotonic() }

fn Stopwatch.lap(edit self, name: Str) {
  taken = Clock.monotonic() - @last
  edit quickest = @quickest.get_or_insert(name, taken)
  quickest = min(quickest, taken)
  @restart()
}

// One word in fifty has over 16 letters.
fn random_word(edit rng: random.Rng) -> Text {
  size = if rng.below(50) == 0 { rng.between(17, 24) } else { rng.between(2, 12) }
  var word = ""
  for _ in 0..size { word.push(Ascii('a' + rng.below(26))) }
  word
}

// The word of rank r comes up about 1/r as often as the first.
fn random_documents(edit rng: random.Rng) -> List<Text> {
  var words = Set<Text>()
  while words.size < vocabulary_size { words.add(random_word(edit rng)) }
  var vocabulary = words.keys()
  rng.shuffle(edit vocabulary)

  span = F64(2 * vocabulary_size + 1)
  List.filled_by(document_count, _ => {
    var document = ""
    for _ in 0..words_per_document {
      rank = (span.pow(rng.float()) / 2.0 + 0.5).to_int_clamped(1, vocabulary_size)
      document.add("{vocabulary[rank - 1]} ")
    }

    document
  })
}

fn count_words(document: Str) -> Bag<Text> {
  var bag = Bag<Text>.new()
  for word in document.words() { bag.add(word) }
  bag
}

fn compare_documents(documents: [Text], edit watch: Stopwatch) -> Text {
  var rng = random.new(2)
  watch.restart()
  bags = documents.map(count_words)
  watch.lap("count words")

  var totals = [i128(0); 4], contained = 0
  for _ in 0..pair_count {
    left = bags[rng.below(bags.size)]
    right = bags[rng.below(bags.size)]
    totals[0] += left.sum(right).total()
    totals[1] += left.union(right).total()
    totals[2] += left.intersection(right).total()
    totals[3] += left.difference(right).total()
    contained += Int(left.contains(right))
  }

  watch.lap("combine pairs")

  var all = Bag<Text>.new()
  for bag in bags { all = all.sum(bag) }
  watch.lap("sum all")
  "words: {totals}, {contained} contained, {all.size()} different in {all.total()}"
}

// Different serial numbers give different parts, scattered over 40 bits.
fn part_number(serial: Int) -> Int { Int((u64(serial) *% 0x9e37_79b9_7f4b) & ((1 << 40) - 1)) }

fn inventory(first_serial: Int, edit rng: random.Rng) -> Bag<Int> {
  var bag = Bag<Int>.new()
  for n in 0..part_count { bag.add(part_number(first_serial + n), rng.between(1, 500)) }
  bag
}

// One line in fifty is for a part that isn't stocked.
fn random_order(edit rng: random.Rng) -> Bag<Int> {
  var order = Bag<Int>.new()
  for _ in 0..parts_per_order {
    order.add(part_number(rng.below(part_count + part_count / 49)), rng.between(1, 10))
  }

  order
}

fn check_inventories(edit watch: Stopwatch) -> Text {
  var rng = random.new(3)
  watch.restart()
  stock = inventory(0, edit rng)
  other = inventory(part_count / 2, edit rng)
  watch.lap("fill")

  var totals = [i128(0); 4], contained = 0
  for _ in 0..10 {
    totals[0] += (copy stock).sum(other).total()
    union = (copy stock).union(other)
    totals[1] += union.total()
    contained += Int(union.contains(stock))
    totals[2] += stock.intersection(other).total()
    totals[3] += stock.difference(other).total()
  }

  watch.lap("combine stocks")

  var found = 0
  for _ in 0..2 * part_count { found += stock.count(part_number(rng.below(2 * part_count))) }
  watch.lap("look up")

  var filled = 0, shipped: i128 = 0, short: i128 = 0
  for _ in 0..order_count {
    order = random_order(edit rng)
    filled += Int(stock.contains(order))
    shipped += order.intersection(stock).total()
    short += order.difference(stock).total()
  }

  watch.lap("check orders")
  "parts: {totals}, {contained} contained, {found} found, orders {filled} {shipped} {short}"
}

fn run(rounds: Int, has_words: Bool, has_parts: Bool) {
  var rng = random.new(1), watch = Stopwatch { last: Clock.monotonic() }
  documents = if has_words { random_documents(edit rng) } else { List<Text>() }
  for _ in 0..rounds {
    if has_words { Console.print(compare_documents(documents, edit watch)) }
    if has_parts { Console.print(check_inventories(edit watch)) }
  }

  for name, taken in watch.quickest { Log.line("{taken.ms()} ms: {name}") }
}

fn main() -> u8 {
  args = Env.args()
  rounds = args.first()?.to_int() else {
    Log.line("usage: load ROUNDS [words | parts]")
    return 2
  }

  run(
    rounds,
    has_words: not args.any(arg => arg == "parts"),
    has_parts: not args.any(arg => arg == "words"),
  )
  0
}
